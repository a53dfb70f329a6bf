// Makes up the town's real wiring, and the mistakes in the utility's record of it.
import random { Rng }
import ../rules/plan { MeterId, TransformerId, closest_transformer, meters, transformers }
import ../rules/records { Records, members }
import ../rules/week { Slot, slots_per_day }

// Each kind of mistake shows itself differently in the readings.
pub type Trouble = plain | car_charger | solar_roof | rewired | weak_radio | wrong_address

pub data Mistake { meter: MeterId, trouble: Trouble }

// `actual` is the wiring at the end of the week.
pub data Wiring { recorded: Records, actual: Records, mistakes: List<Mistake> }

// A crew moves the rewired home's line at noon on Thursday.
pub const rewired_at = 3 * slots_per_day + slots_per_day / 2

// No two of these fall on the same transformer's group, so that each group stays mostly right.
const troubles: List<Trouble> = [
  :car_charger, :plain, :plain, :plain, :solar_roof, :rewired, :weak_radio, :wrong_address,
]

pub fn make_up(edit rng: Rng) -> Wiring {
  tidy: Records = meters.map(meter => closest_transformer(meter))
  var wiring = Wiring { recorded: tidy, actual: tidy, mistakes: [] }
  for turn, transformer in rng.sample(transformers, transformers.size) {
    trouble = troubles.get(turn)
    (homes, feeder) = pick_strays(edit rng, members(tidy, transformer), trouble)
    for meter in homes {
      wiring.actual[meter] = feeder
      match trouble {
        some(kind) => wiring.mistakes.push(Mistake { meter, trouble: kind })
        // Some homes are rightly recorded on a further pole, so a long line proves nothing.
        none => wiring.recorded[meter] = feeder
      }
    }
  }

  wiring
}

// Chooses homes from a group, and another transformer to feed them.
fn pick_strays(
  edit rng: Rng,
  group: [MeterId],
  trouble: Trouble?,
) -> (List<MeterId>, TransformerId) {
  wanted = if trouble == :car_charger { 2 } else { 1 }
  feeders =
    transformers.filter(other => group.count(meter => suits(meter, other, trouble)) >= wanted)
  feeder = rng.choice(feeders) else panic("every group has a neighbor")
  (rng.sample(group.filter(meter => suits(meter, feeder, trouble)), wanted), feeder)
}

fn suits(meter: MeterId, feeder: TransformerId, trouble: Trouble?) -> Bool {
  if feeder == closest_transformer(meter) { return false }
  distance = plan.distance(meter, feeder)
  if trouble == :wrong_address { distance > 2 * plan.reach } else { distance <= 80 }
}

pub fn Wiring.trouble_at(self, meter: MeterId) -> Trouble? {
  @mistakes.first_where(mistake => mistake.meter == meter)?.trouble
}

// The transformer that really fed a home during one half-hour.
pub fn Wiring.feeder(self, meter: MeterId, slot: Slot) -> TransformerId {
  if slot < rewired_at and @trouble_at(meter) == :rewired {
    @recorded[meter]
  } else {
    @actual[meter]
  }
}

// Whether a home's record is right now. `trouble` is none if its record was right to begin with.
pub data Answer { key meter: MeterId, trouble: Trouble?, is_right: Bool }

// The homes with a planted mistake, and any others that the moves have made wrong.
pub fn Wiring.answers(self, records: Records) -> List<Answer> {
  homes = meters.map(meter => {
    Answer { meter, trouble: @trouble_at(meter), is_right: records[meter] == @actual[meter] }
  })

  homes.filter(home => home.trouble is not none or not home.is_right)
}

// No brush can correct these, since the rules for a move rightly refuse them.
pub fn Answer.needs_crew(self) -> Bool { @trouble is some(:weak_radio | :wrong_address) }
