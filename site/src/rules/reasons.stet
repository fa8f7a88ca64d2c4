// Why a system is on, for drawing and explaining its timeline.
import ./schedule { Timeline }
import ./system { System }
import ./week { Level }

pub table Reason | label: Str {
  painted        | "Painted"
  supporting     | "Supporting another system"
  starting       | "Starting up"
}

// Says why the system is at `level` or above in this slot. It's none if it isn't.
pub fn reason_at(system: System, timeline: Timeline, slot: Int, level: Level) -> Reason? {
  if system.painted_at(slot).covers(level) { return :painted }
  if timeline.ready[slot].covers(level) { return :supporting }
  on = timeline.running[slot]
  if on.has(level, system.details) or on.has(:full, system.details) { return :starting }
  none
}

// Slots in a row that have the same reason. `end` is the first slot after them.
pub data Stretch { key start: Int, end: Int, reason: Reason }

// Returns the stretches from slot `from` up to `to` in which the system is at `level` or above.
pub fn stretches(
  system: System,
  timeline: Timeline,
  level: Level,
  from: Int,
  to: Int,
) -> List<Stretch> {
  var found = List<Stretch>()
  for slot in from..to {
    reason = reason_at(system, timeline, slot, level) else continue
    if found.last() is some(last) and last.end == slot and last.reason == reason {
      found[found.size - 1].end += 1
    } else {
      found.push(Stretch { start: slot, end: slot + 1, reason })
    }
  }

  found
}

pub fn slots_on(timeline: Timeline) -> Int { timeline.running.count(level => level != :off) }
