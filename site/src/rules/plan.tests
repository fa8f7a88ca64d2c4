import ./example { example_plan }
import ./samples { sample }

// 1 needs 2, which needs 3.
fn chain() -> Plan {
  var plan = Plan()
  for id in 1..=3 { expect plan.add(sample(id).details) == id }
  expect plan.add_need(1, 2) and plan.add_need(2, 3)
  plan
}

test "a need that would close a circle is refused" {
  var plan = chain()
  expect not plan.add_need(3, 1)
  expect not plan.add_need(2, 1)
  expect not plan.add_need(1, 1)
  expect not plan.add_need(1, 9)
  expect plan == chain()
}

test "a need is recorded once, and may repeat one that's further down" {
  var plan = chain()
  expect plan.add_need(1, 2) and plan.add_need(1, 3)
  expect plan.systems[0].needs == [2, 3]
}

test "a new system doesn't inherit the users of one that was removed" {
  var plan = chain()
  plan.remove(2)
  _ = plan.add(sample(4).details)
  expect plan.systems.size == 3 and plan.systems.all(system => system.needs.is_empty())
}

test "a plan reads back as it was written" {
  expect read_plan(json.encode(example_plan())) == example_plan()
}

test "a damaged plan isn't read" {
  text = json.encode(chain())
  (good, bad) = each(
    (`"needs":[]`, `"needs":[1]`),
    (`"needs":[]`, `"needs":[9]`),
    (`"needs":[3]`, `"needs":[3,3]`),
    (`"id":1`, `"id":3`),
    (`["off",`, `[`),
    (`"count":1`, `"count":0`),
    (`"startup_minutes":0`, `"startup_minutes":10`),
    (`"on_demand":0.0960`, `"on_demand":-1`),
  )

  expect read_plan(text.replace(good, bad)) is none
}

expect read_plan(`{}`) is none
