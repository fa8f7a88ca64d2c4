// The seven days of one system, to paint with a pointer or the keys.
import ../rules/schedule { Timeline }
import ../rules/slots { slots_in_day }
import ../rules/system { System }
import ../rules/week { Area, Cell, short_day_name }
import ../state/painting
import ./strip { Strip }

pub view Grid(system: System, timeline: Timeline) {
  <div class="week-grid">
    <div class="hour-names" aria-hidden="true">
      for hour in 0..24 by 3 { <span>"{hour.zero_pad(2)}:00"</span> }
    </div>
    <div class="day-names" aria-hidden="true">
      for day in 0..7 { <span>{short_day_name(day)}</span> }
    </div>
    <Surface system={system}>
      for day in 0..7 {
        <div class="day">
          <Strip
            system={system}
            timeline={timeline}
            from={day * slots_in_day}
            slots={slots_in_day}
          />
        </div>
      }
      if painting.stroke is some(stroke) {
        <Outline area={stroke.area}/>
      } else if painting.cursor is some(cell) {
        <Outline area={Area { from: cell, to: cell }}/>
      }
    </Surface>
    <span id="grid-keys" class="keys">
      "The arrows move, Shift and the arrows mark a block, and Space paints."
    </span>
  </div>
}

view Surface(system: System, children: view()) {
  // The pointer that's painting. Any other, such as a second finger, is ignored.
  var pointer_id: Int? = none

  fn let_go() {
    @pointer_id = none
    painting.cancel()
  }

  // A surface that's removed gets no blur or pointerup.
  task drop_stroke_on_leaving {
    on_exit(() => painting.cancel())
    await sleep(forever)
  }

  <div
    class="surface"
    role="application"
    aria-label="Week to paint"
    aria-describedby="grid-keys"
    tabindex="0"
    on.pointerdown={
      if event.button != 0 or @pointer_id is not none { return }
      @pointer_id = event.id
      painting.begin(system, cell_under(event))
    }
    on.pointermove={
      if @pointer_id == event.id {
        painting.extend_to(cell_under(event))
      } else if painting.stroke is none {
        painting.point_at(cell_under(event))
      }
    }
    on.pointerup={
      if @pointer_id != event.id { return }
      @pointer_id = none
      painting.finish()
    }
    on.pointercancel={if @pointer_id == event.id { let_go() }}
    on.pointerleave={if painting.stroke is none and not event.touch { painting.point_at(none) }}
    on.blur={
      let_go()
      painting.point_at(none)
    }
    on.keydown={press(system, event)}
  >
    children()
  </div>
}

view Outline(area: Area) {
  (first, last) = (area.first(), area.last())

  <div
    class="outline"
    style.grid-area="{first.day + 1} / {first.hour + 1} / {last.day + 2} / {last.hour + 2}"
  ></div>
}

// A drag that leaves the grid goes on along its edge.
fn cell_under(event: PointerEvent) -> Cell {
  Cell {
    day: (event.y * 7.0 / event.height).floor().to_int_clamped(0, 6),
    hour: (event.x * 24.0 / event.width).floor().to_int_clamped(0, 23),
  }
}

fn press(system: System, event: KeyEvent) {
  if event.ctrl or event.alt or event.meta { return }
  match event.key {
    "ArrowUp" => step(system, -1, 0, event.shift)
    "ArrowDown" => step(system, 1, 0, event.shift)
    "ArrowLeft" => step(system, 0, -1, event.shift)
    "ArrowRight" => step(system, 0, 1, event.shift)
    "Escape" => painting.cancel()
    " " | "Enter" => {
      if painting.stroke is none and painting.cursor is some(cell) { painting.begin(system, cell) }
      painting.finish()
    }
    else => return
  }

  event.prevent_default()
}

// The first arrow only brings the cursor into view.
fn step(system: System, days: Int, hours: Int, is_marking: Bool) {
  from = painting.cursor else return painting.point_at(Cell { day: 0, hour: 0 })
  to = Cell { day: (from.day + days).clamp(0, 6), hour: (from.hour + hours).clamp(0, 23) }
  if not is_marking {
    painting.cancel()
  } else if painting.stroke is none {
    painting.begin(system, from)
  }

  painting.extend_to(to)
}
