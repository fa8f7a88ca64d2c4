// The saved plan, its history, and which of its systems is open.
import storage
import extra/undo
import widgets/toasts
import ../rules/example { example_plan }
import ../rules/identity { describe_gone }
import ../rules/plan { Plan, SavedPlan, read_plan }
import ../rules/system { Details, System }

pub const plan_key = "plan"

// Once another tab has changed the plan, Undo would erase its work.
live saved = storage.slot(
  plan_key,
  example_plan().saved(),
  from_text: read_saved,
  on.outside_change: @history.clear(),
)

var history = undo.History<Plan>.new(max_steps: 200)
var chosen_id: Int? = none

pub live plan: Plan = opened(@saved.value)
pub live is_unreadable = @saved.is_unreadable
pub live is_mended = @plan.was_mended_from(@saved.value)
pub live is_example = @plan == example_plan()
pub live can_undo = @history.can_undo()
pub live can_redo = @history.can_redo()

// The position of the open system. If the chosen one has gone, the first takes its place.
pub live open_at: Size = @plan.systems.find_where(system => system.id == @chosen_id) else 0

fn read_saved(text: Str) -> SavedPlan? { read_plan(text)?.saved }

fn opened(stored: SavedPlan) -> Plan {
  stored.opened() else panic("the slot only holds a plan that opens")
}

// Takes in a save by another tab that this one hasn't heard of yet.
pub fn read_again() { @saved.read_again() }

// Saves the plan as it is. The slot doesn't save the value that it already has, so it's given
// another first.
pub fn save_again() {
  shown = copy @plan
  @saved.set((if shown == Plan() { example_plan() } else { Plan() }).saved())
  @saved.set(shown.saved())
}

pub fn choose(id: Int) { @chosen_id = id }

// Makes a change as one step for Undo, and returns its result.
pub fn change<R: Owned>(make_change: pure fn(edit Plan) -> R) -> R {
  @saved.read_again()
  before = copy @plan
  outcome = @saved.change(stored => {
    var changed = opened(stored)
    answer = make_change(edit changed)
    stored = changed.saved()
    answer
  })

  if @plan != before { @history.record(before) }
  outcome
}

// Makes a change that's aimed at these systems, as they were drawn. If another tab has since taken
// one away, it says so instead, and returns none.
pub fn change_systems<R: Owned>(seen: [System], make_change: pure fn(edit Plan) -> R) -> R? {
  @saved.read_again()
  gone = seen.first_where(system => not @plan.still_has(system)) else return change(make_change)
  toasts.show(describe_gone(gone), kind: :error, duration: 10s)
  none
}

// Adds a system, and opens it. Returns false if its name is taken.
pub fn add(details: Details) -> Bool {
  // It's drawn by lot, so that the system isn't taken for one that had its name before.
  least_id = Random.below(1_000_000_000)
  id = change(it => it.add(details, least_id)) else return false
  @chosen_id = id
  true
}

pub fn step_back() {
  @saved.read_again()
  var current = copy @plan
  if @history.undo(edit current) { @saved.set(current.saved()) }
}

pub fn step_forward() {
  @saved.read_again()
  var current = copy @plan
  if @history.redo(edit current) { @saved.set(current.saved()) }
}
