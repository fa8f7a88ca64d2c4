import ../state/store
import ../state/switching
import ./recovery { UnreadableWarning }

// Says so when what's showing isn't the plan that the person saved.
pub view PlanNotice() {
  if store.is_unreadable {
    <UnreadableWarning/>
  } else if store.is_mended {
    <p class="alert warning" role="alert">
      "Some names in this plan were changed, so that each system has its own and each team has one."
    </p>
  } else if store.is_example {
    <p class="example muted">
      "This department and its prices are made up. "
      <button class="link" on.click={switching.start_empty()}>"Start your own"</button>
    </p>
  }
}
