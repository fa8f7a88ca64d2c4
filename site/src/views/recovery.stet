// The places that offer an unreadable plan's text to download.
import browser
import widgets/menus
import ../state/recovery
import ../state/store

pub view UnreadableWarning() {
  shown = if store.is_example { "the example" } else { "the plan that this tab already had" }

  <p class="alert warning" role="alert">
    <span>
      "The plan that's saved in this browser couldn't be read, so this is {shown}. "
      <button
        class="link"
        on.click={if recovery.unreadable_text() is some(text) { download(text) }}
      >
        "Download the saved text"
      </button>
    </span>
  </p>
}

// These go in the Plan menu, and are drawn afresh each time that it opens.
pub view SetAsideItems() {
  var texts = recovery.texts_set_aside()

  for at, text in @texts key at {
    <menus.MenuItem on.click={download(text)}>
      if @texts.size == 1 {
        "Download the unreadable plan"
      } else {
        "Download unreadable plan {at + 1}"
      }
    </menus.MenuItem>
  }
}

fn download(text: Str) {
  Files.download(File([text], "server-hours-unreadable-plan.json"))
}
