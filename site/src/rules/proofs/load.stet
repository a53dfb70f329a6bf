part of load

// A group's readings come to the same, meter by meter or half-hour by half-hour.
proof fn adds_up_both_ways(usage: TownUsage, group: [MeterId]) {
  claim group.sum(meter => meter_wh(usage, meter))
    == range_list(0, slot_count).sum(slot => reported_wh(usage, group, slot))

  if group.is_empty() { return }
  (rest, last) = (group[..group.size - 1], group[group.size - 1])
  adds_up_both_ways(usage, rest)

  // The last meter adds its own reading to each half-hour.
  prove every slot: Slot {
    reported_wh(usage, group, slot)
      == reported_wh(usage, rest, slot) + share(usage[last][slot]).known_wh
  }
}
