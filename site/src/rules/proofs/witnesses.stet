part of witnesses

// Given the lines that some streets make, `examine` finds what those streets show.
proof fn examine_goes_by_the_lines(
  facts: Facts,
  meter: MeterId,
  peers: Series,
  groups: GroupLines,
) {
  spec recorded = facts.records[meter]
  spec wiggle = facts.wiggles[meter]

  require peers == facts.peer_line(meter)
  require every id: TransformerId { groups[id] == facts.line(id) }

  claim if examine(meter, recorded, wiggle, peers, groups, facts.slots) returns finding {
    facts.bears_out(meter, finding)
  }

  if examine(meter, recorded, wiggle, peers, groups, facts.slots) returns finding {
    if finding.verdict is :move(best) | :too_far(best) {
      prove facts.is_better_match(meter, best.transformer)
    } else {
      prove not facts.has_better_match(meter)
    }
  }
}
