part of survey

// Given the lines that some streets make, `examine` finds what those streets show.
proof fn examine_goes_by_the_lines(
  wiggles: Lines,
  records: Records,
  streets: [Street],
  slots: [Slot],
  meter: MeterId,
  peers: Series,
  groups: GroupLines,
) {
  require peers == line_of(wiggles, records, streets, records[meter], meter)
  require every id: TransformerId { groups[id] == line_of(wiggles, records, streets, id, none) }
  claim if examine(meter, records[meter], wiggles[meter], peers, groups, slots) returns finding {
    is_finding_for(finding, wiggles, records, streets, slots, meter)
  }

  if examine(meter, records[meter], wiggles[meter], peers, groups, slots) returns finding {
    if finding.verdict is :move(best) | :too_far(best) {
      prove is_better_match(wiggles, records, streets, slots, meter, best.transformer)
    } else {
      prove not has_better_match(wiggles, records, streets, slots, meter)
    }
  }
}
