// The screen on which systems are listed and painted.
import ../rules/budget { Budget }
import ../state/store
import ./board { Board }
import ./editor { Editor }
import ./system_form { SystemForm }

pub view Hours(budget: Budget) {
  var is_adding = false

  if budget.plan.systems.get(store.open_at) is some(system) {
    <div class="hours">
      <Board budget={budget} on.add={@is_adding = true}/>
      <Editor key={system.id} budget={budget} at={store.open_at}/>
    </div>
  } else {
    <div class="empty">
      <h2>"There are no systems yet"</h2>
      <p>"Add one, and then paint the hours in which it must run."</p>
      <button class="primary" on.click={@is_adding = true}>"Add system"</button>
    </div>
  }
  if @is_adding {
    <SystemForm key="new" system={none} on.close={@is_adding = false}/>
  }
}
