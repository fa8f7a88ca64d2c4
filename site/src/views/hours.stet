// The screen on which systems are listed and painted.
import ../rules/budget { Budget }
import ../rules/system { System }
import ../state/store
import ./board { Board }
import ./editor { Editor }
import ./system_form { SystemForm }

pub view Hours(budget: Budget) {
  var is_adding = false

  // The system as it was when Edit was pressed. Its form outlasts it, to say why it can't be saved.
  var edited: System? = none

  if budget.plan.systems.get(store.open_at) is some(system) {
    <div class="hours">
      <Board budget={budget} on.add={@is_adding = true}/>
      <Editor key={system.id} budget={budget} at={store.open_at} on.edit={@edited = system}/>
    </div>
  } else {
    <div class="empty">
      <h2>"There are no systems yet"</h2>
      <p>"Add one, and then paint the hours in which it must run."</p>
      <button class="primary" on.click={@is_adding = true}>"Add system"</button>
    </div>
  }
  if @is_adding {
    <SystemForm key="new" system={none} on.close={@is_adding = false}/>
  }
  if @edited is some(system) {
    <SystemForm key={system.id} system={copy system} on.close={@edited = none}/>
  }
}
