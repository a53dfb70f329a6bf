part of series

proof fn gaps_are_not_counted(values: [Int?], passes: fn(Int) -> Bool) {
  claim values.filter_map(value => value).count(passes)
    == values.count(value => value is some(it) and passes(it))

  if not values.is_empty() { gaps_are_not_counted(values[..values.size - 1], passes) }
}

proof fn gaps_add_nothing(values: [Int?]) {
  claim values.filter_map(value => value).sum() == values.sum(value => value else 0)

  if not values.is_empty() { gaps_add_nothing(values[..values.size - 1]) }
}

// In a sorted list, an item's position says how many are below it.
proof fn splits_at(sorted: [Int], at: Int) {
  require 0 <= at < sorted.size
  require every later in 0..sorted.size {
    every earlier in 0..later { sorted[earlier] <= sorted[later] }
  }

  claim sorted.count(it => it < sorted[at]) <= at < sorted.count(it => it <= sorted[at])
}
