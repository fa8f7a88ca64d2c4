import extra/data_table { column }
import ../rules/budget { Budget }
import ../rules/lineup { Lineup }
import ../rules/timetable { describe_days, never_switched, on_before, timetable }
import ../rules/week { Day, day_names }
import ../rules/wording { set_apart }

pub view StartTimes(budget: Budget) {
  var day: Day? = none

  live steps =
    timetable(budget).filter(step => if @day is some(only) { step.days.has(only) } else { true })

  // These can't be sorted, since the steps are only safe in the order that they're given.
  live columns = [
    column("time", "Time", sortable: false),
    column("when", "Days", cell_class: "wrap", has_data: false),
    column("system", "System", sortable: false, cell_class: "wrap"),
    column("action", "Step", sortable: false),
    column("machines", "Machines", sortable: false),
    column("ready_by", "Ready by", sortable: false),
  ]
  live table = data_table.table(@steps, step => step.id, @columns, is_paged: false)

  <section class="panel times">
    <header>
      <hgroup>
        <h2>"Start and stop times"</h2>
        <p>"Follow these in order, and nothing is ever on without what it needs."</p>
      </hgroup>
      <select aria-label="Day" value={edit @day}>
        <option value="">"The whole week"</option>
        for each, name in day_names key each { <option value="{each}">{name}</option> }
      </select>
    </header>
    first_day = @day else 0
    carried = on_before(budget, first_day)
    if not carried.is_empty() {
      <p class="carried">
        <b>"Already on as {day_names[first_day]} begins: "</b>
        for at, (name, machines) in carried key at {
          if at > 0 { ", " }
          "{set_apart(name)} "<span>"({machines})"</span>
        }
      </p>
    }
    <data_table.Table
      table={@table}
      label="Start and stop times"
      empty="There's nothing to start or stop."
    >
      view cell(step, field) {
        match field {
          "when" => "{describe_days(step.days)}"
          "action" => <span class="step">
            <span class="dab dab-{step.lineup.name}"></span>{step.action}
          </span>
          else => "{@table.cell_text(step, field)}"
        }
      }
    </data_table.Table>
    for lineup in Lineup.all {
      names = never_switched(budget, lineup).map(name => set_apart(name))
      if not names.is_empty() {
        <p class="steady"><b>"{lineup.label} all week: "</b>{names.join(", ")}</p>
      }
    }
  </section>
}
