// The town's street plan, in meters from its north-west corner. Each of three blocks has two rows
// of homes, back to back, with four transformers on the lane between them. A canal splits the town.

pub const rows = 6
pub const columns = 16
pub const meter_count = rows * columns
pub const transformer_count = 12

pub const width = 466
pub const height = 268

// The longest service line that the utility would have strung.
pub const reach = 100

// Both are counted along each row, from the north-west.
pub type MeterId = Int where 0 <= it < meter_count
pub type TransformerId = Int where 0 <= it < transformer_count

pub const meters: List<MeterId> = List.filled_by(meter_count, id => id)
pub const transformers: List<TransformerId> = List.filled_by(transformer_count, id => id)

// Neither list skips an id or repeats one.
pub proof fn ids_are_listed() {
  claim meters == range_list(0, meter_count) and transformers == range_list(0, transformer_count)
  claim every meter: MeterId { meters[meter] == meter and meters.has(meter) }
  claim every id: TransformerId { transformers[id] == id and transformers.has(id) }
}

pub data Point { x: Int, y: Int }

// `level` counts the streets from the north.
pub table Street | label: Str    | level: Int | is_east: Bool {
  alder          | "Alder Row"   | 0          | false
  beacon         | "Beacon Hill" | 0          | true
  cooper         | "Cooper St"   | 1          | false
  dynamo         | "Dynamo Way"  | 1          | true
  ember          | "Ember Lane"  | 2          | false
  foundry        | "Foundry St"  | 2          | true
  garden         | "Garden Walk" | 3          | false
  harbor         | "Harbor Road" | 3          | true
}

pub fn Street.middle(self) -> Point {
  Point { x: if @is_east { 353 } else { 113 }, y: 14 + 80 * @level }
}

pub fn street_of(meter: MeterId) -> Street {
  // A home stands beside its street on the plan.
  claim (meter_place(meter).x - result.middle().x).abs() <= 100
  claim (meter_place(meter).y - result.middle().y).abs() <= 22

  Street.all[(meter / columns + 1) / 2 * 2 + meter % columns / 8]
}

// The north side of a street has the even numbers.
pub fn address(meter: MeterId) -> Text {
  "{2 * (meter % 8) + 1 + meter / columns % 2} {street_of(meter).label}"
}

pub fn transformer_name(transformer: TransformerId) -> Text { "T{transformer + 1}" }

pub fn meter_place(meter: MeterId) -> Point {
  (row, column) = (meter / columns, meter % columns)
  Point { x: 22 + 26 * column + 32 * (column / 8), y: 36 + 80 * (row / 2) + 36 * (row % 2) }
}

pub fn transformer_place(transformer: TransformerId) -> Point {
  (block, along) = (transformer / 4, transformer % 4)
  Point { x: 61 + 104 * along + 32 * (along / 2), y: 54 + 80 * block }
}

// The transformer on the lane behind a home, which is the one that usually feeds it.
pub fn closest_transformer(meter: MeterId) -> TransformerId {
  meter / columns / 2 * 4 + meter % columns / 4
}

pub fn squared_distance(meter: MeterId, transformer: TransformerId) -> Int {
  (home, pole) = (meter_place(meter), transformer_place(transformer))
  (home.x - pole.x) * (home.x - pole.x) + (home.y - pole.y) * (home.y - pole.y)
}

pub fn is_nearby(meter: MeterId, transformer: TransformerId) -> Bool {
  squared_distance(meter, transformer) <= reach * reach
}

// It's rounded up, so that a transformer that's just out of reach never reads as within it.
pub fn distance(meter: MeterId, transformer: TransformerId) -> Int {
  F64(squared_distance(meter, transformer)).sqrt().ceil().to_int_clamped()
}

// The streets that have a home or a stretch of road in the box with these opposite corners.
pub fn streets_in(corner: Point, opposite: Point) -> List<Street> {
  (left, right) = (min(corner.x, opposite.x), max(corner.x, opposite.x))
  (top, bottom) = (min(corner.y, opposite.y), max(corner.y, opposite.y))
  Street.all.filter(street => {
    middle = street.middle()
    is_across = left <= middle.x + 100 and middle.x - 100 <= right
    is_across and top <= middle.y + 28 and middle.y - 28 <= bottom
  })
}
