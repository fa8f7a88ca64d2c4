// The Plan menu, and its dialog for opening a file.
import browser
import icons { Icon }
import uploads
import widgets/dialog
import widgets/menus
import ../rules/plan { read_plan, write_plan }
import ../state/store
import ../state/switching
import ./recovery { SetAsideItems }

pub view PlanMenu() {
  var is_opening = false

  <menus.Menu class="ghost">
    view label() { "Plan"<Icon name={icons.chevron_down}/> }
    <menus.MenuItem on.click={download()}>"Save as a file"</menus.MenuItem>
    <menus.MenuItem on.click={@is_opening = true}>"Open a file…"</menus.MenuItem>
    <menus.MenuItem on.click={switching.start_empty()}>"Start an empty plan"</menus.MenuItem>
    <menus.MenuItem on.click={switching.load_example()}>"Load the example"</menus.MenuItem>
    <SetAsideItems/>
  </menus.Menu>
  if @is_opening { <OpenDialog on.close={@is_opening = false}/> }
}

const mended_news =
  "Opened the plan, and changed some names, so that each system has its own and each team has one."

view OpenDialog(on.close) {
  var problem = ""

  action open(file: File) {
    skip if running

    text = await Files.read_text(file) else ""
    if read_plan(text) is some(found) {
      is_mended = found.plan.was_mended_from(found.saved)
      await switching.switch_to(
        found.plan,
        if is_mended { mended_news } else { "Opened the plan." },
      )
      await on.close()
    } else {
      @problem = "That file isn't a plan from this page, or it's damaged. Nothing has changed."
    }
  }

  <dialog.Dialog aria-label="Open a plan" on.close={on.close()}>
    <div class="stack">
      <h2>"Open a plan"</h2>
      <uploads.DropZone class="empty" on.files={for file in value { open(file) }}>
        <p>"Drop a file that this page saved. It takes the place of the present plan."</p>
        <uploads.FileButton
          accept=".json"
          multiple={false}
          on.files={for file in value { open(file) }}
        >
          "Choose a file"
        </uploads.FileButton>
      </uploads.DropZone>
      if not @problem.is_empty() { <p class="alert danger" role="alert">{@problem}</p> }
      <div class="row"><button class="end" on.click={on.close()}>"Cancel"</button></div>
    </div>
  </dialog.Dialog>
}

fn download() {
  Files.download(File([write_plan(store.plan)], "server-hours-plan.json"))
}
