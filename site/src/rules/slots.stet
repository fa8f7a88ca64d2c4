// People paint whole hours, but systems start in minutes. So the schedule and the bill both count
// in slots of a quarter of an hour, from Monday at midnight on.
pub const minutes_in_slot = 15
pub const slots_in_hour = 4
pub const slots_in_day = 96
pub const slots_in_week = 672

// Returns the slot that comes `count` after this one, which may be in the next week.
pub fn later(slot: Int, count: Int) -> Int { (slot + count) % slots_in_week }

// Whether a 24-hour clock shows this, so many minutes after some midnight.
pub spec fn is_clock_time(shown: Str, minutes: Int) -> Bool {
  shown == "{(minutes / 60 % 24).zero_pad(2)}:{(minutes % 60).zero_pad(2)}"
}

pub fn time_of_day(slot: Int) -> Text {
  claim if slot >= 0 { is_clock_time(result, slot * 15) }

  minutes = slot % slots_in_day * minutes_in_slot
  "{(minutes / 60).zero_pad(2)}:{(minutes % 60).zero_pad(2)}"
}

// Writes a number of slots as an exact number of hours.
pub fn in_hours(count: Int) -> Text {
  fraction = ["", ".25", ".5", ".75"][count % slots_in_hour]
  "{(count / slots_in_hour).with_commas()}{fraction}"
}

expect later(670, 3) == 1
expect time_of_day(96 + 29) == "07:15"
expect [0, 1, 6, 4003].map(in_hours) == ["0", "0.25", "1.5", "1,000.75"]
