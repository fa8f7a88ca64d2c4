// Every system's week at a glance.
import icons { Icon }
import ../rules/budget { Budget }
import ../rules/money { in_dollars }
import ../rules/reasons { slots_on }
import ../rules/slots { in_hours, slots_in_week }
import ../rules/week { short_day_name }
import ../state/painting
import ../state/store
import ./strip { Strip }

pub view Board(budget: Budget, on.add) {
  <section class="panel board" aria-label="Systems">
    <header>
      <h2>"Systems"</h2>
      <button class="small" on.click={on.add()}><Icon name={icons.plus}/>"Add system"</button>
    </header>
    <div style.--cursor="{painting.cursor?.hour_of_week() else -2}">
      <div class="days" aria-hidden="true">
        for day in 0..7 { <span>{short_day_name(day)}</span> }
      </div>
      for at, system in budget.plan.systems {
        timeline = budget.timelines[at]
        <button
          class="plain system"
          aria-label={system.details.name}
          aria-current={at == store.open_at}
          on.click={store.choose(system.id)}
        >
          <span class="title">
            <b>{system.details.name}</b>" "<small>{system.details.team}</small>
          </span>
          <span class="figures">
            "{in_hours(slots_on(timeline))} h · {in_dollars(budget.system_cents[at])}"
          </span>
          <span class="week">
            <Strip system={system} timeline={timeline} from={0} slots={slots_in_week}/>
          </span>
        </button>
      }
    </div>
  </section>
}
