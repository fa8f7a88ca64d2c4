import json { Json }
import ./slots { minutes_in_slot, slots_in_hour }
import ./week { Level, Week }

pub table MachineSize | label: Str {
  two_core            | "2-core"
  four_core           | "4-core"
  eight_core          | "8-core"
  sixteen_core        | "16-core"
}

pub MachineSize is Json

pub type Name = Text where not it.is_blank(), "can't be blank"
pub type MachineCount = Int where 1 <= it <= 999, "must be a whole number from 1 to 999"

pub type StartupMinutes = Int
  where 0 <= it <= 240 and it % minutes_in_slot == 0,
    "must be quarters of an hour, up to 240 minutes"

// The machines that a system runs on at one level.
pub data Machines { count: MachineCount, size: MachineSize }
pub Machines is Json

pub fn Machines.label(self) -> Text { "{@count} × {@size.label}" }

// Who pays for a system's supporting hours.
pub table Payer | label: Str {
  own_team      | "Its own team"
  causes        | "The systems that cause them"
}

pub Payer is Json

// What the form for a system asks for.
pub data Details {
  name: Name,
  team: Name,
  small: Machines,
  full: Machines,
  startup_minutes: StartupMinutes,
  support_payer: Payer = :own_team,
}

pub Details is Json

// Makes the changes that turned `before` into `after`, and keeps the rest of these details.
pub fn Details.with_changes(self, before: Details, after: Details) -> Details {
  claim if self == before { result == after }
  claim if after == before { result == self }

  Details {
    name: latest(@name, before.name, after.name),
    team: latest(@team, before.team, after.team),
    small: @small.with_changes(before.small, after.small),
    full: @full.with_changes(before.full, after.full),
    startup_minutes: latest(@startup_minutes, before.startup_minutes, after.startup_minutes),
    support_payer: latest(@support_payer, before.support_payer, after.support_payer),
  }
}

fn Machines.with_changes(self, before: Machines, after: Machines) -> Machines {
  Machines {
    count: latest(@count, before.count, after.count),
    size: latest(@size, before.size, after.size),
  }
}

fn latest<T: Equal + Copy>(present: T, before: T, after: T) -> T {
  if after == before { present } else { after }
}

// `needs` has the ids of the systems that must be up whenever this one is on.
pub data System { key id: Int, details: Details, needs: List<Int>, week: Week }
pub System is Json

pub fn System.startup_slots(self) -> Int { @details.startup_minutes / minutes_in_slot }

pub fn System.recharges(self) -> Bool { @details.support_payer == :causes }

pub fn System.is_painted(self) -> Bool { @week.any(level => level != :off) }

pub fn System.painted_at(self, slot: Int) -> Level { @week[slot / slots_in_hour] }
