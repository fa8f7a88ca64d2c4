// What the open system needs running, and what needs it.
import text_search
import widgets/combobox { Option }
import ../rules/needs { all_needs }
import ../rules/system { System }
import ../rules/wording { set_apart }
import ../state/store

pub view Needs(system: System) {
  var search = ""
  var refusal = ""

  live others = store.plan.systems.filter(other => other.id != system.id)
  live chosen =
    system.needs.flat_map(need => @others.filter(other => other.id == need)).map(option_for)
  live offered =
    @others.filter(other => text_search.contains(other.details.name, @search)).map(option_for)
  live users = @others.filter(other => other.needs.has(system.id))

  fn choose(picked: [Option]) {
    id = system.id
    @refusal = ""
    for other in copy @others {
      need = other.id
      is_wanted = picked.has(option_for(other))
      if is_wanted == system.needs.has(need) { continue }
      if not is_wanted {
        _ = store.change_systems([system, other], plan => plan.remove_need(id, need))
      } else if all_needs(store.plan.systems, need).has(id) {
        (user, needed) = (set_apart(other.details.name), set_apart(system.details.name))
        @refusal = "{user} already relies on {needed}, so neither could start first."
      } else {
        _ = store.change_systems([system, other], plan => plan.add_need(id, need))
      }
    }
  }

  <div class="needs">
    <label for="needs">"Needs running"</label>
    <combobox.MultiSelect
      id="needs"
      placeholder="Pick a system…"
      chosen={@chosen}
      options={@offered}
      on.search={@search = value}
      on.change={choose(value)}
    />
    if not @refusal.is_empty() { <p class="alert warning" role="alert">{@refusal}</p> }
    if not @users.is_empty() {
      <span class="caption">"Needed by"</span>
      <div class="row users">
        for user in @users {
          <button
            class="link"
            aria-label="Open {user.details.name}"
            on.click={store.choose(user.id)}
          >
            {user.details.name}
          </button>
        }
      </div>
    }
  </div>
}

fn option_for(system: System) -> Option {
  Option { value: "{system.id}", label: system.details.name }
}
