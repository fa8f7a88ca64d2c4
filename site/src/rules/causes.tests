import ./samples { Sketch, department, from_sketches, plan_of, sample }
import ./schedule { schedule }
import ./system { Machines }
import ./week { Area, all_week }

const monday_at_nine = Area.of((0, 0), (9, 9))

fn slots_caused(systems: [System], at: Size, cause: Size) -> List<Int> {
  causes = Tracer(systems).causes(at, schedule(systems)[at])
  List.filled_by(slots_in_week, slot => slot).filter(slot => causes[slot].has(cause))
}

test "a cause is followed down its slowest chain of needs, and what's unpainted is none" {
  systems = [
    sample(0, [(monday_at_nine, :full)], needs: [3, 1, 2], startup: 15),
    sample(1, needs: [3], startup: 45),
    sample(2, needs: [3], startup: 15),
    sample(3, startup: 30),
  ]
  expect slots_caused(systems, 3, 0) == [30, 31, 32, 33, 34, 35, 36, 37, 38, 39]
  expect slots_caused(systems, 3, 1).is_empty() and slots_caused(systems, 3, 2).is_empty()
}

test "a system's own startup is nobody's doing, though another needs it then" {
  systems = [
    sample(0, [(Area.of((0, 0), (8, 9)), :full)], needs: [1]),
    sample(1, [(monday_at_nine, :small)], startup: 30),
  ]
  expect slots_caused(systems, 1, 0) == [30, 31, 32, 33]
}

test "small machines that start beside the full ones are caused, unless they're among them" {
  var needed = sample(1, [(monday_at_nine, :full)], startup: 30)
  (small, caused) = each(
    (Machines { count: 1, size: :two_core }, [38, 39, 40, 41, 42, 43][..]),
    (Machines { count: 1, size: :four_core }, [40, 41, 42, 43][..]),
  )

  needed.details.small = small
  systems = [sample(0, [(Area.of((0, 0), (9, 10)), :full)], needs: [1]), needed]
  expect slots_caused(systems, 1, 0) == caused
}

test "a chain that takes over a week to start is caused all week, by its painted end alone" {
  chain = List.filled_by(45, id => {
    needs: List<Int> = if id < 44 { [id + 1] } else { [] }
    sample(id, [(monday_at_nine, if id == 1 { :full } else { :off })], needs, 240)
  })

  expect Tracer(chain).causes(44, schedule(chain)[44]).all(causes => causes == [1])
}

// The plain model works out a whole schedule for each pair, as the rule says.
pub fn causes_by_the_rule(systems: [System], at: Size) -> List<List<Size>> {
  on = small_machines_on(systems, at)
  unneeded = small_machines_on(systems.map(system => System { ..system, needs: [] }), at)
  var causes = List.filled(672, List<Size>())
  for other in 0..systems.size {
    if other == at { continue }
    pair = List.filled_by(systems.size, each => System {
      ..systems[each],
      week: if each == at or each == other { systems[each].week } else { all_week(:off) },
    })

    for slot, is_on in small_machines_on(pair, at) {
      if on[slot] and not unneeded[slot] and is_on { causes[slot].push(other) }
    }
  }

  for slot in 0..672 {
    expect causes[slot].is_empty() == (unneeded[slot] or not on[slot])
  }

  causes
}

fn small_machines_on(systems: [System], at: Size) -> List<Bool> {
  (small, full) = (systems[at].details.small, systems[at].details.full)
  are_among_full = small.size == full.size and small.count <= full.count
  schedule(systems)[at].running.map(on => on is :small | :both or (on == :full and are_among_full))
}

fn expect_the_rule(systems: [System], at: Size) {
  timeline = schedule(systems)[at]
  expected = causes_by_the_rule(systems, at)
  expect Tracer(systems).causes(at, timeline) == expected
  expect supporting_time(systems[at], timeline) == expected.map(causes => not causes.is_empty())
}

test "the causes are those that keep it on with only two systems painted" (sketches: List<Sketch>) {
  systems = plan_of(from_sketches(sketches)).systems
  for at in 0..systems.size { expect_the_rule(systems, at) }
}

test "so are they among 8 systems, listed in any order" (seed: u32) {
  set_time_limit(120s)
  systems = department(seed, 8).systems
  for at in 0..systems.size { expect_the_rule(systems, at) }
}

test "so are they for the most needed of 60 systems" {
  set_time_limit(120s)
  systems = department(each(1, 2), 60).systems
  at = systems.find_where(it => it.details.name == "System 0") else panic("it's listed")
  expect_the_rule(systems, at)
}
