// All that a person enters. Everything else on the page is worked out from it.
import json { Json }
import ./reserve { Price }
import ./system { Details, MachineSize, System }
import ./week { Area, Level, Week, all_week, painted }

// A price for each MachineSize, in order.
type Prices = List<Price> where it.size == 4, "must have a price for each machine size"

const usual_prices: Prices = [
  Price { on_demand: 0.096, reserved: 0.0605 },
  Price { on_demand: 0.192, reserved: 0.121 },
  Price { on_demand: 0.384, reserved: 0.215 },
  Price { on_demand: 0.768, reserved: 0.392 },
]

pub type Plan { pub readonly systems: List<System>, pub readonly prices: Prices }
  // allow(slow-guard): A department has tens of systems, so testing this as a plan is read is quick.
  claim every later in 0..@systems.size {
    every earlier in 0..later { @systems[earlier].id != @systems[later].id }
  }
  // A need that named no system would never be scheduled.
  // allow(slow-guard): It's as quick as the one above.
  claim every system in @systems {
    every need in system.needs { @systems.any(other => other.id == need) }
  }

pub Plan is Json

pub fn Plan.new() -> Plan { Plan { systems: [], prices: usual_prices } }

// Returns none unless the text is a plan that keeps its type's rules, and has no need that's listed
// twice or goes round in a circle.
pub fn read_plan(text: Str) -> Plan? {
  plan = try json.try_decode<Plan>(text)
  if plan.systems.any(system => Set.of(system.needs).size < system.needs.size) { return none }
  if plan.systems.any(system => plan.all_needs(system.id).has(system.id)) { return none }
  plan
}

pub fn Plan.position(self, id: Int) -> Size? { @systems.find_where(system => system.id == id) }

pub fn Plan.price(self, size: MachineSize) -> Price { @prices[Int(size)] }

pub spec fn Plan.has(self, id: Int) -> Bool { @systems.any(system => system.id == id) }

// Whether this is `before` with `change` made to the system that has `id`, and with nothing else.
spec fn Plan.is_edit_of(self, before: Plan, id: Int, change: fn(System) -> System) -> Bool {
  @prices == before.prices
    and @systems.size == before.systems.size
    and every at, system in before.systems {
      @systems[at] == if system.id == id { change(system) } else { system }
    }
}

pub fn Plan.set_price(edit self, size: MachineSize, price: Price) {
  claim @systems == old @systems
  claim every each: MachineSize {
    @price(each) == if each == size { price } else { old @price(each) }
  }

  @prices[Int(size)] = price
}

// Adds a system that's off all week, and returns its id.
pub fn Plan.add(edit self, details: Details) -> Int {
  claim @systems == old @systems + [System { id: result, details, needs: [], week: all_week(:off) }]
  claim @prices == old @prices
  claim every system in @systems { not system.needs.has(result) }

  var id = 1
  while @systems.any(system => system.id == id) { id += 1 }
  @systems.push(System { id, details, needs: [], week: all_week(:off) })
  id
}

pub fn Plan.set_details(edit self, id: Int, details: Details) {
  claim @is_edit_of(old self, id, system => System { ..system, details })

  at = @position(id) else return
  @systems[at].details = details
}

pub fn Plan.set_week(edit self, id: Int, week: Week) {
  claim @is_edit_of(old self, id, system => System { ..system, week })

  at = @position(id) else return
  @systems[at].week = week
}

pub fn Plan.paint(edit self, id: Int, area: Area, level: Level) {
  claim @is_edit_of(old self, id, system => System {
    ..system,
    week: painted(system.week, area, level),
  })

  at = @position(id) else return
  @set_week(id, painted(@systems[at].week, area, level))
}

// The systems that needed it no longer do.
pub fn Plan.remove(edit self, id: Int) {
  spec others = (old @systems).filter(system => system.id != id)
  claim @prices == old @prices and @systems.size == others.size
  claim every at, system in others {
    @systems[at] == System { ..system, needs: system.needs.filter(need => need != id) }
  }

  @systems = @systems
    .filter(system => system.id != id)
    .map(system => System { ..system, needs: system.needs.filter(need => need != id) })
}

// Returns false if the need would close a circle, in which no system could be the first to start.
pub fn Plan.add_need(edit self, id: Int, need: Int) -> Bool {
  claim if not result { self == old self }
  claim if result { has_need(@systems, id, need) }
  claim @differs_only_by_need(old self, id, need)

  at = @position(id) else return false
  if @position(need) is none or need == id or @all_needs(need).has(id) { return false }
  if not @systems[at].needs.has(need) { @systems[at].needs.push(need) }
  true
}

pub fn Plan.remove_need(edit self, id: Int, need: Int) {
  claim not has_need(@systems, id, need) and @differs_only_by_need(old self, id, need)

  at = @position(id) else return
  @systems[at].needs.retain(other => other != need)
}

spec fn has_need(systems: [System], id: Int, need: Int) -> Bool {
  any system in systems { system.id == id and system.needs.has(need) }
}

spec fn Plan.differs_only_by_need(self, before: Plan, id: Int, need: Int) -> Bool {
  @prices == before.prices
    and @systems.size == before.systems.size
    and every at, system in before.systems {
      needs = @systems[at].needs
      @systems[at] == (if system.id == id { System { ..system, needs } } else { system })
        and needs.filter(other => other != need) == system.needs.filter(other => other != need)
    }
}

// Returns the ids of what a system needs, what those need, and so on.
pub fn Plan.all_needs(self, id: Int) -> Set<Int> {
  var found = Set<Int>()
  var waiting: List<Int> = [id]
  while waiting.pop() is some(next) {
    at = @position(next) else continue
    for need in @systems[at].needs {
      if not found.has(need) {
        found.add(need)
        waiting.push(need)
      }
    }
  }

  found
}
