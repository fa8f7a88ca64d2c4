// The saved plan, and which of its systems is open.
import storage
import ../rules/example { example_plan }
import ../rules/plan { Plan, read_plan }

live saved = storage.slot("plan", example_plan(), from_text: read_plan)
var chosen_id: Int? = none

pub live plan: Plan = @saved.value

// The position of the open system. If the chosen one has gone, the first takes its place.
pub live open_at: Size = @plan.systems.find_where(system => system.id == @chosen_id) else 0

pub fn choose(id: Int) { @chosen_id = id }

pub fn change(make_change: pure fn(edit Plan)) { @saved.change(make_change) }
