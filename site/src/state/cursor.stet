// The half-hour that the charts are reading out.
import ../rules/week { Slot }

pub var slot: Slot? = none

pub fn point_at(slot: Slot?) { @slot = slot }
