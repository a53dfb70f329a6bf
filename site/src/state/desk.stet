// The town that's being audited, and the moves that have been accepted in it. Only the town's
// number and the moves are saved. Everything else is worked out from those two.
import json { Json }
import storage
import ../made_up/town
import ../rules/load
import ../rules/plan { transformers }
import ../rules/records { Move }
import ../rules/wiggles

data Work { town_number: u32 = 1, moves: List<Move> = [] }
Work is Json

live saved = storage.slot("work", Work {})

pub live town_number = @saved.value.town_number
pub live moves = @saved.value.moves

pub live readings = town.make_up(@town_number)
pub live swing = wiggles.town_swing(@readings.volts)
pub live wiggle_lines = wiggles.wiggles(@readings.volts, @swing)

pub live current = records.after(@readings.wiring.recorded, @moves)
pub live curves = transformers.map(id => load.curve(@readings.usage, @current, id))
pub live strains = transformers.map(id => load.strain(@curves[id], @readings.rated_watts[id]))
pub live overloaded = transformers.filter(id => @strains[id].is_overloaded())
pub live total_wh = load.total_wh(@readings.usage, @current)

pub fn record(move: Move) {
  // Another tab may have just opened a new town, in which this move would mean nothing.
  number = @town_number
  @saved.change(work => if work.town_number == number { work.moves.push(move) })
}

pub fn undo_last() -> Move? { @saved.change(work => work.moves.pop()) }

pub fn open_town(number: u32) { @saved.set(Work { town_number: number }) }
