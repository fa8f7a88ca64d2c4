// The brush, and the stroke that's under way. A stroke shows everywhere as it's made, but is only
// saved when it's finished.
import ../rules/plan { Plan }
import ../rules/week { Area, Cell, Level }
import ./store

pub data Stroke { id: Int, area: Area }

pub var brush = Level.full
pub var cursor: Cell? = none
pub var stroke: Stroke? = none

pub live shown_plan = with_stroke(store.plan, @stroke, @brush)

fn with_stroke(take plan: Plan, pending: Stroke?, level: Level) -> Plan {
  if pending is some(made) { plan.paint(made.id, made.area, level) }
  plan
}

pub fn pick_brush(level: Level) { @brush = level }

pub fn point_at(cell: Cell?) { @cursor = cell }

pub fn begin(id: Int, cell: Cell) {
  @cursor = cell
  @stroke = Stroke { id, area: Area { from: cell, to: cell } }
}

pub fn extend_to(cell: Cell) {
  @cursor = cell
  if @stroke is some(made) and made.area.to != cell {
    @stroke = Stroke { id: made.id, area: Area { from: made.area.from, to: cell } }
  }
}

pub fn finish() {
  made = @stroke.take() else return
  level = @brush
  store.change(plan => plan.paint(made.id, made.area, level))
}

pub fn cancel() { @stroke = none }
