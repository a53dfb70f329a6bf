// The town that's being audited, and the log of what has been done in it. Only the town's number
// and the log are saved. Everything else is worked out from those two.
import storage
import ../made_up/town
import ../rules/audit { Audit, Shown }
import ../rules/brushes { Brush }
import ../rules/load
import ../rules/logbook { Row }
import ../rules/plan { MeterId, transformers }
import ../rules/wiggles
import ../rules/witnesses { Witnesses }

// Only the area :unsent outlasts a browser that's killed. Earlier versions of the page saved in the
// plain area, so what's there stands in until the first save. The key has to stay "work", since
// that's where people's audits are.
live saved_earlier = storage.slot("work", Audit())
live saved = storage.slot("work", @saved_earlier.value, area: :unsent)

pub live is_unreadable =
  @saved.is_unreadable or (@saved.found is none and @saved_earlier.is_unreadable)

// This is the audit as this tab last heard of it.
pub live audit = @saved.value
pub live town_number = @audit.town_number
pub live log = @audit.log
pub live can_undo = logbook.can_take_back(@log, @log.size - 1)

pub live readings = town.make_up(@town_number)
pub live swing = wiggles.town_swing(@readings.volts)
pub live wiggle_lines = wiggles.wiggles(@readings.volts, @swing)

// The records as the town came with them, and as the log has left them.
pub live original = @readings.wiring.recorded
pub live current = logbook.applied(@original, @log)

pub live curves = transformers.map(id => load.curve(@readings.usage, @current, id))
pub live strains = transformers.map(id => load.strain(@curves[id], @readings.rated_watts[id]))
pub live overloaded = transformers.filter(id => @strains[id].is_overloaded())
pub live total = load.town_week(@readings.usage, @current)

// Each of these changes the audit that's `stored` at that moment. It changes nothing if another tab
// has got ahead of this one, which then catches up.
pub fn accept(meter: MeterId, brush: Brush, witnesses: Witnesses) -> Row? {
  shown = Shown { audit: @audit, original: @original, brush, witnesses }
  @saved.change(stored => stored.accept(shown, meter))
}

pub fn send_crew(seen: Audit, meter: MeterId) -> Bool {
  actual = @readings.wiring.actual
  @saved.change(stored => stored.send_crew(seen, meter, actual))
}

pub fn take_back(seen: Audit, at: Int) -> Row? {
  @saved.change(stored => stored.take_back(seen, at))
}

pub fn undo() -> Row? {
  seen = @audit
  @saved.change(stored => stored.undo(seen))
}

pub fn open_new_town(seen: Audit) -> Bool { @saved.change(stored => stored.open_new_town(seen)) }
