import ./system { Details, MachineSize }
import ./week { Level }

// Which of a system's machines are on. Both sets are, while one is starting to take over from the
// other.
pub table Lineup | label: Str {
  off            | "Off"
  small          | "Small"
  full           | "Full"
  both           | "Small and full"
}

// If so, growing only adds machines and shrinking only stops some. If not, they're two sets.
pub fn full_includes_small(details: Details) -> Bool {
  details.small.size == details.full.size and details.small.count <= details.full.count
}

// Whether the machines for this level are among those that are on.
pub fn Lineup.has(self, level: Level, details: Details) -> Bool {
  match level {
    :off => true
    :small => self is :small | :both or (self == :full and full_includes_small(details))
    :full => self is :full | :both
  }
}

pub fn Lineup.count_of(self, size: MachineSize, details: Details) -> Size {
  (small, full) = (details.small, details.full)
  (if self is :small | :both and small.size == size { small.count } else { 0 })
    + (if self is :full | :both and full.size == size { full.count } else { 0 })
}

pub fn Lineup.machines(self, details: Details) -> Text {
  match self {
    :off => ""
    :small => details.small.label()
    :full => details.full.label()
    :both => "{details.small.label()} + {details.full.label()}"
  }
}
