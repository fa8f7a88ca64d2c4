// Saving the plan as a file, and replacing it with another.
import browser
import icons { Icon }
import uploads
import widgets/dialog
import widgets/menus
import widgets/toasts
import ../rules/example { example_plan }
import ../rules/plan { Plan, read_plan, write_plan }
import ../state/store

pub view PlanMenu() {
  var is_opening = false

  <menus.Menu class="ghost">
    view label() { "Plan"<Icon name={icons.chevron_down}/> }
    <menus.MenuItem on.click={download()}>"Save as a file"</menus.MenuItem>
    <menus.MenuItem on.click={@is_opening = true}>"Open a file…"</menus.MenuItem>
    <menus.MenuItem on.click={start_empty()}>"Start an empty plan"</menus.MenuItem>
    <menus.MenuItem on.click={start_from(example_plan(), "Loaded the example.")}>
      "Load the example"
    </menus.MenuItem>
    <SetAsideItems/>
  </menus.Menu>
  if @is_opening { <OpenDialog on.close={@is_opening = false}/> }
}

// The items are drawn afresh each time that the menu opens.
view SetAsideItems() {
  var texts = store.texts_set_aside()

  for at, text in @texts key at {
    <menus.MenuItem on.click={download_unreadable(text)}>
      if @texts.size == 1 {
        "Download the unreadable plan"
      } else {
        "Download unreadable plan {at + 1}"
      }
    </menus.MenuItem>
  }
}

// Says so when what's showing isn't the plan that the person saved.
pub view ExampleNotice() {
  if store.is_unreadable {
    shown = if store.is_example { "the example" } else { "the plan that this tab already had" }
    <p class="alert warning" role="alert">
      <span>
        "The plan that's saved in this browser couldn't be read, so this is {shown}. "
        <button
          class="link"
          on.click={if store.unreadable_text() is some(text) { download_unreadable(text) }}
        >
          "Download the saved text"
        </button>
      </span>
    </p>
  } else if store.is_mended {
    <p class="alert warning" role="alert">
      "Some names in this plan were changed, so that each system has its own and each team has one."
    </p>
  } else if store.is_example {
    <p class="example muted">
      "This department and its prices are made up. "
      <button class="link" on.click={start_empty()}>"Start your own"</button>
    </p>
  }
}

const mended_news =
  "Opened the plan, and changed some names, so that each system has its own and each team has one."

view OpenDialog(on.close) {
  var problem = ""

  action open(file: File) {
    skip if running

    text = await Files.read_text(file) else ""
    if read_plan(text) is some(found) {
      is_mended = found.plan.was_mended_from(found.saved)
      await switch_to(found.plan, if is_mended { mended_news } else { "Opened the plan." })
      await on.close()
    } else {
      @problem = "That file isn't a plan from this page, or it's damaged. Nothing has changed."
    }
  }

  <dialog.Dialog aria-label="Open a plan" on.close={on.close()}>
    <div class="stack">
      <h2>"Open a plan"</h2>
      <uploads.DropZone class="empty" on.files={for file in value { open(file) }}>
        <p>"Drop a file that this page saved. It takes the place of the present plan."</p>
        <uploads.FileButton
          accept=".json"
          multiple={false}
          on.files={for file in value { open(file) }}
        >
          "Choose a file"
        </uploads.FileButton>
      </uploads.DropZone>
      if not @problem.is_empty() { <p class="alert danger" role="alert">{@problem}</p> }
      <div class="row"><button class="end" on.click={on.close()}>"Cancel"</button></div>
    </div>
  </dialog.Dialog>
}

fn download() {
  Files.download(File([write_plan(store.plan)], "server-hours-plan.json"))
}

fn download_unreadable(text: Str) {
  Files.download(File([text], "server-hours-unreadable-plan.json"))
}

fn start_empty() { start_from(Plan(), "Started an empty plan.") }

action start_from(plan: Plan, news: Text) {
  skip if running

  await switch_to(plan, news)
}

fn switch_to(plan: Plan, news: Str) {
  if plan == store.plan {
    if store.set_unreadable_aside() { toasts.show("{news} The Plan menu has the unreadable one.") }
    return
  }

  if store.has_own_work() and not await agrees_to_replace() { return }
  store.change(current => current = copy plan)
  toasts.show("{news} Undo brings back the last one.")
}

fn agrees_to_replace() -> Bool {
  await dialog.confirm(
    "Replace your plan?",
    detail: "Undo can't bring it back once this page is closed or reloaded. To keep a copy, save it as a file first.",
    accept: "Replace it",
    decline: "Keep it",
    is_destructive: true,
  )
}
