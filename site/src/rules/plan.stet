// All that a person enters. Everything else on the page is worked out from it.
import json { Json }
import ./identity { is_same_system }
import ./names {
  has_clear_names, in_known_team, is_name_taken, is_renaming, is_respelling, key_of,
  with_clear_names, with_team_spelled,
}
import ./needs {
  a_safe_need_adds_no_circle, all_needs, has_circle, has_need, has_no_circle,
  no_new_need_no_new_circle, when_a_need_closes_a_circle, would_close_circle,
}
import ./reserve { Held, Price }
import ./system { Details, MachineSize, System }
import ./week { Area, Level, Week, all_week, painted }

// A price for each MachineSize, in order.
type Prices = List<Price> where it.size == 4, "must have a price for each machine size"

// What an empty plan starts with. They're made up.
pub const sample_prices: Prices = [
  Price { on_demand: 0.096, reserved: 0.0605 },
  Price { on_demand: 0.192, reserved: 0.121 },
  Price { on_demand: 0.384, reserved: 0.215 },
  Price { on_demand: 0.768, reserved: 0.392 },
]

// The number that's held of each MachineSize, in order.
type Holdings = List<Held> where it.size == 4, "must have a number for each machine size"

const none_held: Holdings = [0, 0, 0, 0]

pub type Plan {
  pub readonly systems: List<System>,
  pub readonly prices: Prices,
  pub readonly held: Holdings,
}
  claim @systems.all_distinct(system => system.id)
  // A need that named no system would never be scheduled.
  claim every system in @systems {
    every need in system.needs { @systems.any(other => other.id == need) }
  }
  claim every system in @systems { system.needs.all_distinct(need => need) }
  // No system in a circle could be the first to start.
  claim has_no_circle(@systems)
  claim has_clear_names(@systems)

// What a file or the browser holds. It has just the claims that can be tested as it's read.
pub type SavedPlan {
  pub readonly systems: List<System>,
  pub readonly prices: Prices,
  pub readonly held: Holdings = none_held,
}
  // allow(slow-guard): A department has tens of systems, so testing this as a plan is read is quick.
  claim every later in 0..@systems.size {
    every earlier in 0..later { @systems[earlier].id != @systems[later].id }
  }
  // allow(slow-guard): It's as quick as the one above.
  claim every system in @systems {
    every need in system.needs { @systems.any(other => other.id == need) }
  }

pub SavedPlan is Json { is_saved = true }

pub fn Plan.new() -> Plan { Plan { systems: [], prices: sample_prices, held: none_held } }

pub fn Plan.saved(self) -> SavedPlan {
  claim result.opened() == self

  SavedPlan { systems: @systems, prices: @prices, held: @held }
}

// Returns none if a need is listed twice, or goes round in a circle. Names that clash are mended
// and not refused, since the first release let them in, and may have saved them.
pub fn SavedPlan.opened(self) -> Plan? {
  claim if result is some(plan) {
    plan.prices == @prices
      and plan.held == @held
      and plan.systems.size == @systems.size
      and every at, system in @systems { is_renaming(plan.systems[at], system) }
  }

  if @systems.any(system => has_repeat(system.needs)) or has_circle(@systems) { return none }
  systems = with_clear_names(@systems)
  proof no_new_need_no_new_circle(@systems, systems)
  Plan { systems, prices: @prices, held: @held }
}

fn has_repeat(ids: [Int]) -> Bool {
  claim result == not ids.all_distinct(id => id)

  for at, id in ids {
    if ids[..at].has(id) { return true }
  }

  false
}

pub fn write_plan(plan: Plan) -> Text {
  claim read_plan(result)?.plan == plan

  json.encode(plan.saved())
}

// What a text has, and the plan that it opens as.
pub data Reading { saved: SavedPlan, plan: Plan }

// Reads a file, or what the browser has saved. Returns none unless it's a plan that keeps its
// type's rules.
pub fn read_plan(text: Str) -> Reading? {
  saved = try json.try_decode<SavedPlan>(text)
  plan = try saved.opened()
  Reading { saved, plan }
}

// Whether a name had to be changed, to open `saved` as this plan.
pub fn Plan.was_mended_from(self, saved: SavedPlan) -> Bool { @saved() != saved }

pub fn Plan.position(self, id: Int) -> Size? { @systems.find_where(system => system.id == id) }

// Whether a system that was seen earlier is still here, though its details may have changed.
pub fn Plan.still_has(self, seen: System) -> Bool {
  claim result == any it in @systems {
    it.id == seen.id and key_of(it.details.name) == key_of(seen.details.name)
  }

  @systems.any(system => is_same_system(system, seen))
}

pub fn Plan.price(self, size: MachineSize) -> Price { @prices[Int(size)] }

pub fn Plan.holds_any(self) -> Bool { @held.any(count => count > 0) }

pub fn Plan.has_recharging(self) -> Bool { @systems.any(system => system.recharges()) }

pub spec fn Plan.has(self, id: Int) -> Bool { @systems.any(system => system.id == id) }

// Whether this is `before` with `change` made to the system that has `id`, and with nothing else.
spec fn Plan.is_edit_of(self, before: Plan, id: Int, change: fn(System) -> System) -> Bool {
  @prices == before.prices
    and @held == before.held
    and @systems.size == before.systems.size
    and every at, system in before.systems {
      @systems[at] == if system.id == id { change(system) } else { system }
    }
}

pub fn Plan.set_price(edit self, size: MachineSize, price: Price) {
  claim @systems == old @systems and @held == old @held
  claim every each: MachineSize {
    @price(each) == if each == size { price } else { old @price(each) }
  }

  @prices[Int(size)] = price
}

pub fn Plan.set_held(edit self, size: MachineSize, count: Held) {
  claim @systems == old @systems and @prices == old @prices
  claim every each: MachineSize {
    @held[Int(each)] == if each == size { count } else { (old @held)[Int(each)] }
  }

  @held[Int(size)] = count
}

// Adds a system that's off all week, and returns its id, or none if its name is taken. That's the
// first id from `least_id` on that's free.
pub fn Plan.add(edit self, entered: Details, least_id: Int = 1) -> Int? {
  claim (result is none) == is_name_taken(old @systems, entered.name, none)
  claim @prices == old @prices and @held == old @held
  claim if result is some(id) {
    details = in_known_team(old @systems, entered, none)
    @systems == old @systems + [System { id, details, needs: [], week: all_week(:off) }]
      and every system in @systems { not system.needs.has(id) }
  } else {
    @systems == old @systems
  }

  if is_name_taken(@systems, entered.name, none) { return none }
  details = in_known_team(@systems, entered, none)
  var id = least_id
  while @systems.any(system => system.id == id) { id += 1 }
  @systems.push(System { id, details, needs: [], week: all_week(:off) })
  proof no_new_need_no_new_circle(old @systems, @systems)
  id
}

pub type FormOutcome = saved | system_gone | name_taken

// Saves a form that was opened on `before`. Only the details that differ from that are changed,
// since another tab may have changed the rest.
pub fn Plan.save_form(edit self, before: System, entered: Details) -> FormOutcome {
  spec is_saved = result == :saved
  spec respells = is_saved and is_respelling(before.details.team, entered.team)
  claim is_saved or self == old self
  claim @prices == old @prices and @held == old @held and @systems.size == (old @systems).size

  // A form is never saved unless the plan has the system that it names, whatever has its id.
  claim (result != :system_gone) == any it in old @systems {
    it.id == before.id and key_of(it.details.name) == key_of(before.details.name)
  }

  // A respelling reaches every system in the team, and moves none to another.
  claim if respells {
    every at, system in old @systems {
      is_member = key_of(system.details.team) == key_of(entered.team)
      @systems[at].details.team == if is_member { entered.team } else { system.details.team }
    }
  }

  // Nothing else changes in any other system.
  claim every at, system in old @systems {
    team = if respells { @systems[at].details.team } else { system.details.team }
    system.id == before.id
      or @systems[at] == System { ..system, details: Details { ..system.details, team } }
  }

  // The system itself takes what was entered, if it's still here and no other has that name.
  claim every at, system in old @systems {
    wanted = system.details.with_changes(before.details, entered)
    details = if respells {
      Details { ..wanted, team: @systems[at].details.team }
    } else {
      in_known_team(old @systems, wanted, before.id)
    }

    can_save =
      (old self).still_has(before) and not is_name_taken(old @systems, wanted.name, before.id)
    system.id != before.id
      or if can_save {
        is_saved and @systems[at] == System { ..system, details }
      } else {
        not is_saved
      }
  }

  if not @still_has(before) { return :system_gone }
  at = @position(before.id) else panic("the plan still has it")
  details = @systems[at].details.with_changes(before.details, entered)
  if not is_respelling(before.details.team, entered.team) {
    return if @overwrite_details(before.id, details) { :saved } else { :name_taken }
  }

  if is_name_taken(@systems, details.name, before.id) { return :name_taken }

  // The system stays in its team, even if another tab has just moved it.
  @systems[at].details = Details { ..details, team: @systems[at].details.team }
  prove has_clear_names(@systems)
  @systems = with_team_spelled(@systems, entered.team)
  proof no_new_need_no_new_circle(old @systems, @systems)
  :saved
}

// Returns false if another system has the name. The team is spelled as the other systems have it.
fn Plan.overwrite_details(edit self, id: Int, entered: Details) -> Bool {
  claim result == not is_name_taken(old @systems, entered.name, id)
  claim if result {
    details = in_known_team(old @systems, entered, id)
    @is_edit_of(old self, id, system => System { ..system, details })
  } else {
    self == old self
  }

  if is_name_taken(@systems, entered.name, id) { return false }
  details = in_known_team(@systems, entered, id)
  if @position(id) is some(at) { @systems[at].details = details }
  proof no_new_need_no_new_circle(old @systems, @systems)
  true
}

pub fn Plan.set_week(edit self, id: Int, week: Week) {
  claim @is_edit_of(old self, id, system => System { ..system, week })

  at = @position(id) else return
  @systems[at].week = week
}

pub fn Plan.paint(edit self, id: Int, area: Area, level: Level) {
  claim @is_edit_of(old self, id, system => System {
    ..system,
    week: painted(system.week, area, level),
  })

  at = @position(id) else return
  @set_week(id, painted(@systems[at].week, area, level))
}

// The systems that needed it no longer do.
pub fn Plan.remove(edit self, id: Int) {
  spec others = (old @systems).filter(system => system.id != id)
  claim @prices == old @prices and @held == old @held and @systems.size == others.size
  claim every at, system in others {
    @systems[at] == System { ..system, needs: system.needs.filter(need => need != id) }
  }

  @systems = without(@systems, id)
  proof no_new_need_no_new_circle(old @systems, @systems)
}

fn without(systems: [System], id: Int) -> List<System> {
  claim every system in systems { system.id == id or result.any(kept => kept.id == system.id) }
  claim every system in result {
    every need in system.needs { need != id and has_need(systems, system.id, need) }
  }

  systems
    .filter(system => system.id != id)
    .map(system => System { ..system, needs: system.needs.filter(need => need != id) })
}

// Returns false if the need would close a circle, in which no system could be the first to start.
pub fn Plan.add_need(edit self, id: Int, need: Int) -> Bool {
  claim result == (@has(id) and @has(need) and not would_close_circle(old @systems, id, need))
  claim if not result { self == old self }
  claim if result { has_need(@systems, id, need) }
  claim @differs_only_by_need(old self, id, need)

  at = @position(id) else return false
  below = all_needs(@systems, need)
  proof when_a_need_closes_a_circle(@systems, id, need, below)
  if @position(need) is none or need == id or below.has(id) { return false }
  if not @systems[at].needs.has(need) { @systems[at].needs.push(need) }
  proof a_safe_need_adds_no_circle(old @systems, @systems, id, need)
  true
}

pub fn Plan.remove_need(edit self, id: Int, need: Int) {
  claim not has_need(@systems, id, need) and @differs_only_by_need(old self, id, need)

  at = @position(id) else return
  @systems[at].needs.retain(other => other != need)
  proof no_new_need_no_new_circle(old @systems, @systems)
}

spec fn Plan.differs_only_by_need(self, before: Plan, id: Int, need: Int) -> Bool {
  @prices == before.prices
    and @held == before.held
    and @systems.size == before.systems.size
    and every at, system in before.systems {
      needs = @systems[at].needs
      @systems[at] == (if system.id == id { System { ..system, needs } } else { system })
        and needs.filter(other => other != need) == system.needs.filter(other => other != need)
    }
}
