import ./example { example_plan }
import ./samples { sample }

// 1 needs 2, which needs 3.
fn chain() -> Plan {
  var plan = Plan()
  for id in 1..=3 { expect plan.add(sample(id).details) == id }
  expect plan.add_need(1, 2) and plan.add_need(2, 3)
  plan
}

test "a need that would close a circle is refused" {
  var plan = chain()
  expect not plan.add_need(3, 1)
  expect not plan.add_need(2, 1)
  expect not plan.add_need(1, 1)
  expect not plan.add_need(1, 9)
  expect plan == chain()
}

test "a need is recorded once, and may repeat one that's further down" {
  var plan = chain()
  expect plan.add_need(1, 2) and plan.add_need(1, 3)
  expect plan.systems[0].needs == [2, 3]
}

test "a new system doesn't inherit the users of one that was removed" {
  var plan = chain()
  plan.remove(2)
  _ = plan.add(sample(4).details)
  expect plan.systems.size == 3 and plan.systems.all(system => system.needs.is_empty())
}

test "a plan refuses a name that's taken, and joins a team however it's spelled" {
  var plan = chain()
  taken = Details { ..sample(4).details, name: " system  2" }
  expect plan.add(taken) is none
  expect not plan.overwrite_details(1, taken)
  expect plan == chain()
  expect plan.overwrite_details(2, Details { ..taken, team: "tax " })
  expect plan.add(sample(4, team: "TAX").details) == 4
  expect plan.systems.all(system => system.details.team == "Tax")
}

test "a team's only system can respell it" {
  var plan = Plan()
  expect plan.add(sample(1, team: "tax").details) == 1
  expect plan.overwrite_details(1, sample(1, team: "Tax").details)
  expect plan.systems[0].details.team == "Tax"
}

test "a form that isn't saved is told why, and a system that has gone comes first" {
  var plan = chain()
  first = copy plan.systems[0]
  taken = Details { ..first.details, name: "system 2", team: each("Tax", "TAX") }
  expect plan.save_form(first, taken) == :name_taken and plan == chain()
  expect plan.save_form(first, Details { ..first.details, name: "Grants" }) == :saved
  expect plan.save_form(first, taken) == :system_gone
}

// There are few ids, so that edits often name the same system.
type Id = Int where 1 <= it <= 5
type Edit = add | remove(Id) | add_need(Id, Id) | remove_need(Id, Id)

fn leads_to(needs: [(Int, Int)], from: Int, to: Int) -> Bool {
  from == to or needs.any(((user, need)) => user == from and leads_to(needs, need, to))
}

test "after any edits, the needs are those of a plain list of pairs" (edits: List<Edit>) {
  var plan = chain()
  var ids: List<Int> = [1, 2, 3]
  var needs: List<(Int, Int)> = [(1, 2), (2, 3)]
  for count, change in edits {
    match change {
      :add => ids.push(plan.add(sample(count + 4).details) else panic("the name is new"))
      :remove(id) => {
        plan.remove(id)
        ids.retain(other => other != id)
        needs.retain(((user, need)) => user != id and need != id)
      }
      :add_need(id, need) => {
        is_allowed = ids.has(id) and ids.has(need) and not leads_to(needs, need, id)
        expect plan.add_need(id, need) == is_allowed
        if is_allowed and not needs.has((id, need)) { needs.push((id, need)) }
      }
      :remove_need(id, need) => {
        plan.remove_need(id, need)
        needs.retain(pair => pair != (id, need))
      }
    }

    expect plan.systems.map(system => system.id) == ids
    expect plan.systems.flat_map(it => it.needs.map(need => (it.id, need))).sorted()
      == needs.sorted()
  }

  expect read_plan(write_plan(plan))?.plan == plan
}

test "a plan reads back as it was written" {
  expect read_plan(write_plan(example_plan()))?.plan == example_plan()
}

test "each size keeps its own number held, and a plan starts with none" {
  var plan = example_plan()
  expect plan.held == [0, 0, 0, 0] and Plan().held == [0, 0, 0, 0]
  plan.set_held(:four_core, 3)
  plan.set_held(:sixteen_core, 9999)
  expect plan.held == [0, 3, 0, 9999] and read_plan(write_plan(plan))?.plan == plan
}

test "a file from the first release is read, and written back with six decimals and its own team paying" {
  week = List.filled(168, `"small"`).join(",")
  systems = `{"systems":[{"id":7,"details":{"name":"Grants","team":"Arts",`
    + `"small":{"count":1,"size":"two_core"},"full":{"count":2,"size":"four_core"},`
    + `"startup_minutes":15},"needs":[],"week":[`
    + week
    + `]}],`
  text = systems
    + `"prices":[{"on_demand":0.0960,"reserved":0.0605},{"on_demand":0.1920,"reserved":0.1210},`
    + `{"on_demand":0.3840,"reserved":0.2150},{"on_demand":0.7680,"reserved":0.3920}]}`
  expect read_plan(text).map(found => write_plan(found.plan))
    == systems.replace(`:15}`, `:15,"support_payer":"own_team"}`)
      + `"prices":[{"stet_version":2,"on_demand":0.096000,"reserved":0.060500},`
      + `{"stet_version":2,"on_demand":0.192000,"reserved":0.121000},`
      + `{"stet_version":2,"on_demand":0.384000,"reserved":0.215000},`
      + `{"stet_version":2,"on_demand":0.768000,"reserved":0.392000}],"held":[0,0,0,0]}`
}

test "a damaged plan isn't read" {
  text = write_plan(chain())
  (good, bad) = each(
    (`"needs":[]`, `"needs":[1]`),
    (`"needs":[]`, `"needs":[9]`),
    (`"needs":[3]`, `"needs":[3,3]`),
    (`"id":1`, `"id":3`),
    (`["off",`, `[`),
    (`"count":1`, `"count":0`),
    (`"startup_minutes":0`, `"startup_minutes":10`),
    (`"support_payer":"own_team"`, `"support_payer":"nobody"`),
    (`"on_demand":0.096000`, `"on_demand":-1`),
    (`"on_demand":0.096000`, `"on_demand":0.0960001`),
    (`"held":[0,`, `"held":[-1,`),
    (`"held":[0,`, `"held":[2.5,`),
    (`"held":[0,`, `"held":[10000,`),
    (`"held":[0,`, `"held":[`),
  )

  expect read_plan(text.replace(good, bad)) is none
}

expect read_plan(`{}`) is none
