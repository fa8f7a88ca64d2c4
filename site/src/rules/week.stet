// The week that people paint. It repeats, so the hour after Sunday's last is Monday's first.
import json { Json }

pub const hours_in_week = 168

pub type Day = Int where 0 <= it < 7
pub type Hour = Int where 0 <= it < 24

pub const day_names: List<Text> = [
  "Monday", "Tuesday", "Wednesday", "Thursday", "Friday", "Saturday", "Sunday",
]

pub fn short_day_name(day: Day) -> Text { day_names[day].first_bytes(3) }

pub table Level | rank: Int | label: Str {
  off           | 0         | "Off"
  small         | 1         | "Small"
  full          | 2         | "Full"
}

pub Level is Json

pub fn Level.covers(self, other: Level) -> Bool {
  claim result == (self == other or self == :full or other == :off)

  @rank >= other.rank
}

// One hour of one day.
pub data Cell { day: Day, hour: Hour }

pub fn Cell.hour_of_week(self) -> Int { @day * 24 + @hour }

// A rectangle of days and hours, given by any two opposite corners.
pub data Area { from: Cell, to: Cell }

pub fn Area.of(days: (Day, Day), hours: (Hour, Hour)) -> Area {
  Area { from: Cell { day: days.0, hour: hours.0 }, to: Cell { day: days.1, hour: hours.1 } }
}

pub fn Area.first(self) -> Cell {
  Cell { day: min(@from.day, @to.day), hour: min(@from.hour, @to.hour) }
}

pub fn Area.last(self) -> Cell {
  Cell { day: max(@from.day, @to.day), hour: max(@from.hour, @to.hour) }
}

pub fn Area.has(self, hour_of_week: Int) -> Bool {
  (first, last) = (@first(), @last())
  first.day <= hour_of_week / 24 <= last.day and first.hour <= hour_of_week % 24 <= last.hour
}

// A level for each hour, from Monday at midnight on.
pub type Week = List<Level> where it.size == hours_in_week, "must have 168 hours"

pub fn all_week(level: Level) -> Week { List.filled(hours_in_week, level) }

pub fn painted(week: Week, area: Area, level: Level) -> Week {
  claim every hour in 0..hours_in_week {
    result[hour] == if area.has(hour) { level } else { week[hour] }
  }

  List.filled_by(hours_in_week, hour => if area.has(hour) { level } else { week[hour] })
}

// Common weeks to start from.
pub table Pattern | label: Str {
  office          | "Office hours, 08:00 to 18:00"
  office_peak     | "Always on, full in office hours"
  nightly         | "Every night, 01:00 to 05:00"
  always_full     | "Always on at full size"
  always_off      | "Always off"
}

pub fn Pattern.week(self) -> Week {
  office_hours = Area.of((0, 4), (8, 17))
  match self {
    :office => painted(all_week(:off), office_hours, :full)
    :office_peak => painted(all_week(:small), office_hours, :full)
    :nightly => painted(all_week(:off), Area.of((0, 6), (1, 4)), :full)
    :always_full => all_week(:full)
    :always_off => all_week(:off)
  }
}
