// Every system's week at a glance.
import icons { Icon }
import ../rules/budget { Budget }
import ../rules/money { in_dollars }
import ../rules/reasons { slots_on }
import ../rules/slots { in_hours, slots_in_week }
import ../rules/week { hours_in_week, short_day_name }
import ../rules/wording { set_apart }
import ../state/painting
import ../state/store
import ./strip { Strip }

pub view Board(budget: Budget, on.add) {
  <section class="panel board" aria-label="Systems">
    <header>
      <h2>"Systems"</h2>
      <button class="small" on.click={on.add()}><Icon name={icons.plus}/>"Add system"</button>
    </header>
    <div>
      <div class="days" aria-hidden="true">
        for day in 0..7 { <span>{short_day_name(day)}</span> }
      </div>
      for at, system in budget.plan.systems {
        timeline = budget.timelines[at]
        <button
          class="plain system"
          aria-label={system.details.name}
          aria-current={at == store.open_at}
          on.click={open(system.id)}
        >
          <span class="title">
            <b>{set_apart(system.details.name)}</b>" "
            <small>{set_apart(system.details.team)}</small>
          </span>
          <span class="figures">
            "{in_hours(slots_on(timeline))} h · {in_dollars(budget.net_cents[at])}"
          </span>
          <span class="week">
            <Strip system={system} timeline={timeline} from={0} slots={slots_in_week}/>
            <Marker/>
          </span>
        </button>
      }
    </div>
  </section>
}

// Marks the hour that's pointed at in the editor.
view Marker() {
  cell = painting.cursor else return

  <span class="marker" style.left="{F64(cell.hour_of_week()) * 100.0 / F64(hours_in_week)}%"></span>
}

fn open(id: Int) {
  store.choose(id)

  // At this width, hours.css puts the editor below the board.
  if Window.matches_media("(max-width: 60rem)") { Window.scroll_into_view("editor") }
}
