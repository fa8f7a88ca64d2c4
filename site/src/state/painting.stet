// The brush, and the stroke that's under way. A stroke shows everywhere as it's made, but is only
// saved when it's finished.
import ../rules/budget { Budget }
import ../rules/plan { Plan }
import ../rules/system { System }
import ../rules/week { Area, Cell, Level }
import ./store

pub data Stroke { system: System, area: Area }

pub var brush = Level.full
pub var cursor: Cell? = none
pub var stroke: Stroke? = none

live saved_budget = Budget(store.plan)

pub live budget = if @stroke is some(made) {
  budget_with(store.plan, made, @brush)
} else {
  @saved_budget
}

// What the stroke adds to the week's cost, with all that it sets off in other systems.
pub live stroke_cents = @budget.cents - @saved_budget.cents

fn budget_with(take plan: Plan, made: Stroke, level: Level) -> Budget {
  plan.paint(made.system.id, made.area, level)
  Budget(plan)
}

pub fn pick_brush(level: Level) { @brush = level }

pub fn point_at(cell: Cell?) { @cursor = cell }

pub fn begin(system: System, cell: Cell) {
  @cursor = cell
  @stroke = Stroke { system, area: Area { from: cell, to: cell } }
}

pub fn extend_to(cell: Cell) {
  @cursor = cell
  if @stroke is some(made) and made.area.to != cell {
    @stroke = Stroke { ..made, area: Area { from: made.area.from, to: cell } }
  }
}

pub fn finish() {
  made = @stroke.take() else return
  level = @brush
  _ = store.change_systems([made.system], plan => plan.paint(made.system.id, made.area, level))
}

pub fn cancel() { @stroke = none }
