// Facts about lists that several of the rules' proofs use.

pub proof fn filter_twice<T: Exact>(items: [T], first: fn(T) -> Bool, second: fn(T) -> Bool) {
  claim identical(items.filter(first).filter(second), items.filter(it => first(it) and second(it)))

  if not items.is_empty() { filter_twice(items[..items.size - 1], first, second) }
}
