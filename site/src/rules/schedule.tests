import ./samples { Sketch, every_hour, from_sketches, sample }
import ./system { Machines }
import ./week { Area }

const monday_at_nine = Area.of((0, 0), (9, 9))

fn slots_at(track: Track, lineup: Lineup) -> List<Int> {
  List.filled_by(slots_in_week, slot => slot).filter(slot => track[slot] == lineup)
}

test "startup times add up along a chain of needs" {
  timelines = schedule([
    sample(1, [(monday_at_nine, :full)], needs: [2], startup: 15),
    sample(2, needs: [3], startup: 30),
    sample(3, startup: 15),
  ])

  expect slots_at(timelines[0].running, :full) == [35, 36, 37, 38, 39]
  expect slots_at(timelines[1].running, :small) == [33, 34, 35, 36, 37, 38, 39]
  expect slots_at(timelines[2].running, :small) == [32, 33, 34, 35, 36, 37, 38, 39]
}

test "a system that's due at midnight on Monday starts on Sunday" {
  timelines = schedule([sample(1, [(Area.of((0, 0), (0, 0)), :small)], startup: 30)])
  expect slots_at(timelines[0].running, :small) == [0, 1, 2, 3, 670, 671]
}

test "a system stays on through a gap that's too short to restart in" {
  system = sample(1, [(Area.of((0, 0), (8, 10)), :full), (monday_at_nine, :off)], startup: 60)
  expect slots_at(schedule([system])[0].running, :full).size == 16
}

test "growing to full size takes the startup time too" {
  var system = sample(1, [(every_hour, :small), (monday_at_nine, :full)], startup: 30)
  system.details.small.size = system.details.full.size
  expect slots_at(schedule([system])[0].running, :full) == [34, 35, 36, 37, 38, 39]
}

test "small machines that aren't among the full ones overlap them at each end" {
  var system = sample(1, [(every_hour, :small), (monday_at_nine, :full)], startup: 30)
  system.details.small =
    each(Machines { count: 1, size: :two_core }, Machines { count: 3, size: :four_core })
  running = schedule([system])[0].running
  expect slots_at(running, :both) == [34, 35, 38, 39] and slots_at(running, :full) == [36, 37]
}

test "small machines aren't started for a gap that the full ones stay on through" {
  system = sample(1, [(Area.of((0, 0), (8, 10)), :full), (monday_at_nine, :small)], startup: 60)
  expect slots_at(schedule([system])[0].running, :full).size == 16
}

test "systems that wait for each other could never be switched off" {
  timelines = schedule([
    sample(1, [(monday_at_nine, :small)], needs: [2], startup: 240),
    sample(2, needs: [1]),
  ])

  expect timelines.all(timeline => not timeline.running.has(:off))
}

expect schedule([]).is_empty()

// The plain model follows each painted hour down through what it needs, as a span of slots.
fn switch_on(
  edit running: List<List<Level>>,
  systems: [System],
  id: Int,
  span: (Int, Int),
  level: Level,
) {
  start = span.0 - systems[id].details.startup_minutes / 15
  for slot in start..span.1 {
    edit current = running[id][slot.floor_mod(672)]
    if current != :full { current = level }
  }

  for need in Set.of(systems[id].needs) {
    switch_on(edit running, systems, need, (start, span.1), :small)
  }
}

table largest_on(lineup: Lineup) -> Level {
  :off           => :off
  :small         => :small
  :full or :both => :full
}

test "the schedule matches a plain model, in either order" (sketches: List<Sketch>) {
  systems = from_sketches(sketches)
  var expected = systems.map(_ => List.filled(672, Level.off))
  for system in systems {
    for hour, level in system.week {
      if level != :off {
        switch_on(edit expected, systems, system.id, (hour * 4, hour * 4 + 4), level)
      }
    }
  }

  (forward, backward) = (schedule(systems), schedule(systems.reversed()).reversed())
  for at, running in expected {
    expect forward[at].running.map(largest_on) == running and backward[at] == forward[at]
  }
}
