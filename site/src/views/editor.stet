// The open system, with the tools for painting it.
import icons { Icon }
import widgets/menus
import widgets/toasts
import ../rules/budget { Budget }
import ../rules/explain { explain_hour }
import ../rules/identity { identity }
import ../rules/money { in_dollars }
import ../rules/system { Details, System }
import ../rules/week { Area, Level, Pattern, day_names }
import ../rules/wording { in_a_list, set_apart }
import ../state/painting
import ../state/store
import ./grid { Grid }
import ./needs { Needs }
import ./strip { StripLegend }

pub view Editor(budget: Budget, at: Size, on.edit) {
  system = budget.plan.systems[at]

  // An open menu or list, or a stroke, ends if another system takes this one's place.
  aimed_at = identity(system)

  <section id="editor" class="panel editor" aria-label="Open system">
    <header>
      <h2>{system.details.name}</h2>
      <Actions system={system} on.edit={on.edit()}/>
      <p class="muted">{describe_details(system.details)}</p>
    </header>
    <div class="row">
      <Brushes/>
      <PatternMenu key={aimed_at} system={system}/>
    </div>
    <Grid key={aimed_at} system={system} timeline={budget.timelines[at]}/>
    <StripLegend/>
    <p class="readout" role="status">
      if painting.stroke is some(stroke) {
        "{painting.brush.label}: {describe_area(stroke.area)}. "
        <b>{describe_change(painting.stroke_cents)}</b>
        " Escape cancels."
      } else if painting.cursor is some(cell) {
        {explain_hour(budget, at, cell)}
      } else {
        "Drag across the days and hours to paint them. Point at an hour to see why it's on."
      }
    </p>
    <Charges budget={budget} at={at}/>
    <Needs key={aimed_at} system={system}/>
  </section>
}

// It's below the grid, so that figures that grow during a stroke can't move that.
view Charges(budget: Budget, at: Size) {
  <dl class="charges">
    <div><dt>"Own cost"</dt><dd>{in_dollars(budget.own_cents[at])}</dd></div>
    <div><dt>"Charged"</dt><dd>{in_dollars(budget.charged_cents(at))}</dd></div>
    <div><dt>"Passes on"</dt><dd>{in_dollars(budget.passed_on_cents(at))}</dd></div>
    <div><dt>"After recharges"</dt><dd>{in_dollars(budget.net_cents[at])}</dd></div>
  </dl>
}

view Actions(system: System, on.edit) {
  fn remove() {
    id = system.id
    name = copy system.details.name

    // They're found as the change is made, since another tab may have just changed the needs.
    users = store.change_systems([system], plan => {
      names = plan.systems.filter(user => user.needs.has(id)).map(user => Text(user.details.name))
      plan.remove(id)
      names
    }) else return

    toasts.show(describe_removal(name, users), duration: 5s + 2s * users.size)
  }

  <div class="row actions">
    <button class="ghost small" on.click={on.edit()}>
      <Icon name={icons.pencil}/>"Edit"
    </button>
    <button class="ghost small" on.click={remove()}>
      <Icon name={icons.trash_2}/>"Remove"
    </button>
  </div>
}

view Brushes() {
  <div class="segmented" role="group" aria-label="Brush">
    for level in Level.all {
      <button
        aria-pressed={level == painting.brush}
        data-tip="Paint hours as {level.name}"
        data-tip-keys="{level.rank + 1}"
        on.click={painting.pick_brush(level)}
      >
        <span class="dab dab-{level.name}"></span>{level.label}
      </button>
    }
  </div>
}

view PatternMenu(system: System) {
  fn use(pattern: Pattern) {
    id = system.id
    _ = store.change_systems([system], plan => plan.set_week(id, pattern.week()))
  }

  <menus.Menu class="ghost end">
    view label() { "Use a pattern"<Icon name={icons.chevron_down}/> }
    for pattern in Pattern.all {
      <menus.MenuItem on.click={use(pattern)}>{pattern.label}</menus.MenuItem>
    }
  </menus.Menu>
}

fn describe_details(details: Details) -> Text {
  sizes = "small is {details.small.label()} · full is {details.full.label()}"
  startup = if details.startup_minutes == 0 {
    "at once"
  } else {
    "in {details.startup_minutes} min"
  }

  payer = if details.support_payer == :causes { " · recharges its supporting hours" } else { "" }
  "{set_apart(details.team)} · {sizes} · starts {startup}{payer}"
}

fn describe_removal(name: Str, users: [Text]) -> Text {
  if users.is_empty() { return "Removed {set_apart(name)}. Undo brings it back." }
  verb = if users.size == 1 { "needs" } else { "need" }
  "Removed {set_apart(name)}. {in_a_list(users)} no longer {verb} it. Undo brings it back."
}

fn describe_change(cents: Int) -> Text {
  if cents == 0 { return "It costs the same." }
  "It {if cents > 0 { "adds" } else { "saves" }} {in_dollars(cents.abs())} a week."
}

fn describe_area(area: Area) -> Text {
  (first, last) = (area.first(), area.last())
  last_day = if first.day == last.day { "" } else { " to {day_names[last.day]}" }
  "{day_names[first.day]}{last_day}, {first.hour.zero_pad(2)}:00 to {(last.hour + 1).zero_pad(2)}:00"
}
