// Small, hand-made readings for the tests of the rules.
import ./series { Series }
import ./week { slot_count }

// A week that begins with these values, and has only gaps after them.
pub fn starting_with(values: [Int?]) -> Series {
  List.filled_by(slot_count, slot => if slot < values.size { values[slot] } else { none })
}
