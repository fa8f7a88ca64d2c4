// Switching to another plan: an empty one, the example, or one from a file.
import widgets/dialog
import widgets/toasts
import ../rules/example { example_plan }
import ../rules/plan { Plan }
import ./recovery
import ./store

pub fn start_empty() { start_from(Plan(), "Started an empty plan.") }

pub fn load_example() { start_from(example_plan(), "Loaded the example.") }

action start_from(plan: Plan, news: Text) {
  skip if running

  await switch_to(plan, news)
}

// The `news` is given if anything changes.
pub fn switch_to(plan: Plan, news: Str) {
  if plan == store.plan { recovery.keep_shown_plan(news) } else { await replace_plan(plan, news) }
}

fn replace_plan(plan: Plan, news: Str) {
  if has_own_work() and not await agrees_to_replace() { return }
  store.change(current => current = copy plan)
  toasts.show("{news} Undo brings back the last one.")
}

// Whether the newest saved plan has anything that a person entered.
fn has_own_work() -> Bool {
  store.read_again()
  not store.is_example and store.plan != Plan()
}

fn agrees_to_replace() -> Bool {
  await dialog.confirm(
    "Replace your plan?",
    detail: "Undo can't bring it back once this page is closed or reloaded. To keep a copy, save it as a file first.",
    accept: "Replace it",
    decline: "Keep it",
    is_destructive: true,
  )
}
