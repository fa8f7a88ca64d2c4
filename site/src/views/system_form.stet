// The dialog for adding a system, or changing one.
import text_search
import widgets/combobox
import widgets/dialog
import ../rules/identity { describe_gone }
import ../rules/names { is_name_taken, is_respelling, read_name }
import ../rules/slots { minutes_in_slot }
import ../rules/system {
  Details, MachineCount, MachineSize, Machines, Name, Payer, StartupMinutes, System,
}
import ../rules/wording { set_apart }
import ../state/store

// `system` is as it was when the form opened, or none for a new one.
pub view SystemForm(system: System?, on.close) {
  var name: Text = system?.details.name else ""
  var team: Text = system?.details.team else ""
  var small_count: MachineCount? = system?.details.small.count else 1
  var small_size: MachineSize = system?.details.small.size else MachineSize.four_core
  var full_count: MachineCount? = system?.details.full.count else 4
  var full_size: MachineSize = system?.details.full.size else MachineSize.four_core
  var startup_minutes: StartupMinutes = system?.details.startup_minutes else 15
  var support_payer: Payer = system?.details.support_payer else Payer.own_team
  var problem = ""

  live title = if system is none { "Add a system" } else { "Edit the system" }
  live others = store.plan.systems.filter(other => other.id != system?.id)
  live teams = Set.of(@others.map(other => other.details.team)).keys()

  fn entered() -> Details {
    own_name = read_name(@name) else fail Mistake.no_name
    if is_name_taken(store.plan.systems, own_name, system?.id) { fail Mistake.name_taken }
    Details {
      name: own_name,
      team: read_name(@team) else fail Mistake.no_team,
      small: Machines { count: @small_count else fail Mistake.no_count, size: @small_size },
      full: Machines { count: @full_count else fail Mistake.no_count, size: @full_size },
      startup_minutes: @startup_minutes,
      support_payer: @support_payer,
    }
  }

  fn add_system() {
    details = entered() catch mistake { return refuse(mistake.advice) }
    if store.add(details) { on.close() } else { refuse(Mistake.name_taken.advice) }
  }

  fn save_changes(before: System) {
    details = entered() catch mistake {
      // No advice would help once the system has gone.
      return refuse(
        if store.plan.still_has(before) { mistake.advice } else { describe_gone(before) }
      )
    }

    // Another tab may have just taken the name, or the system.
    match store.change(plan => plan.save_form(before, details)) {
      :saved => on.close()
      :name_taken => refuse(Mistake.name_taken.advice)
      :system_gone => refuse(describe_gone(before))
    }
  }

  fn refuse(reason: Str) { @problem = reason }

  // A stray click outside mustn't lose what's been typed.
  <dialog.AlertDialog aria-label={@title} on.close={on.close()}>
    <form
      on.submit={if system is some(before) { save_changes(before) } else { add_system() }}
      on.input={@problem = ""}
    >
      <h2>{@title}</h2>
      <label>"Name" <input autofocus autocomplete="off" value={edit @name}/></label>
      <TeamField team={edit @team} known={@teams}/>
      <MachinesField level="small" count={edit @small_count} size={edit @small_size}/>
      <MachinesField level="full" count={edit @full_count} size={edit @full_size}/>
      <label>
        "Startup time"
        <select value={edit @startup_minutes}>
          for minutes in 0..=240 by minutes_in_slot {
            <option value="{minutes}">"{minutes} minutes"</option>
          }
        </select>
      </label>
      <label>
        "Who pays for its supporting hours"
        <select value={edit @support_payer}>
          for choice in Payer.all { <option value={choice.name}>{choice.label}</option> }
        </select>
      </label>
      // It's not under the team's field, where the suggestions would cover it.
      if system?.details.team is some(spelled)
          and read_name(@team) is some(typed)
          and is_respelling(spelled, typed) {
        <p class="alert" role="status">
          "When you save, every system in “{set_apart(spelled)}” takes the spelling “{set_apart(typed)}”."
        </p>
      }
      if not @problem.is_empty() { <p class="alert danger" role="alert">{@problem}</p> }
      <footer>
        <button type="button" on.click={on.close()}>"Cancel"</button>
        <button class="primary">"Save"</button>
      </footer>
    </form>
  </dialog.AlertDialog>
}

table Mistake | advice: Str {
  no_name     | "Give the system a name."
  name_taken  | "Another system has that name."
  no_team     | "Say which team pays for it."
  no_count    | "Each size needs from 1 to 999 machines."
}

view TeamField(edit team: Text, known: [Name]) {
  <div class="field">
    <label for="team">"Team that pays"</label>
    <combobox.Combobox
      id="team"
      text={@team}
      options={known.filter(name => text_search.contains(name, @team))}
      no_options=""
      on.input={@team = value}
      on.pick={@team = value}
    >
      view row(name) { {name} }
    </combobox.Combobox>
  </div>
}

view MachinesField(level: Str, edit count: MachineCount?, edit size: MachineSize) {
  <div class="machines">
    <label>"Machines when {level}" <input inputmode="numeric" value={edit @count}/></label>
    <label>
      "Their size"
      <select aria-label="Their size when {level}" value={edit @size}>
        for choice in MachineSize.all { <option value={choice.name}>{choice.label}</option> }
      </select>
    </label>
  </div>
}
