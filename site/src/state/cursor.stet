// The half-hour that the charts are reading out. It follows the pointer, or else the replay.
import ../rules/week { Slot }
import ./brush

// This is slow enough that the lights don't flash more than three times a second.
const replay_step = 350ms

var pointed: Slot? = none
var replay_steps: Int? = none

pub live is_replaying = @replay_steps is not none

// The replay goes round the brushed hours, even if they change while it's running.
pub live replayed: Slot? = if @replay_steps is some(steps) and not brush.slots.is_empty() {
  some(brush.slots[steps % brush.slots.size])
} else {
  none
}

pub live slot = if @is_replaying { @replayed } else { @pointed }

pub fn point_at(slot: Slot?) { @pointed = slot }

pub fn toggle_replay() {
  @replay_steps = if @is_replaying { none } else { some(0) }
}

task replay {
  run while @is_replaying

  loop {
    await sleep(replay_step)
    @replay_steps = @replay_steps.map(steps => steps + 1)
  }
}
