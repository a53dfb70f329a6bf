part of matching

// Leaving out each series' gaps in turn leaves the half-hours that they all reported.
proof fn filters_in_turn(a: Series, b: Series, c: Series, slots: [Slot]) {
  claim if reported(c, reported(b, reported(a, slots))) returns shared {
    identical(shared, shared_slots(a, b, c, slots))
  }

  first = slots.filter(slot => a[slot] is not none)
  second = first.filter(slot => b[slot] is not none)
  filter_twice(slots, slot => a[slot] is not none, slot => b[slot] is not none)
  filter_twice(
    slots,
    slot => a[slot] is not none and b[slot] is not none,
    slot => c[slot] is not none,
  )
  prove second.filter(slot => c[slot] is not none) == shared_slots(a, b, c, slots)
}

proof fn counts_by_transformer(comparisons: [Comparison], ids: [TransformerId], id: TransformerId) {
  require comparisons.size == ids.size and every i, it in comparisons { it.transformer == ids[i] }
  claim comparisons.count(it => it.transformer == id) == ids.count(it => it == id)

  if not ids.is_empty() {
    counts_by_transformer(comparisons[..ids.size - 1], ids[..ids.size - 1], id)
  }
}
