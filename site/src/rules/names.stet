// Names as people type them, where case and spacing make no difference.
import unicode
import ./system { Details, Name, System }

pub fn read_name(typed: Str) -> Name? {
  // Nobody would take it for an empty name.
  claim if result is some(name) { key_of(name) != "" }

  name = try Name.of(unicode.trim(typed))
  if key_of(name).is_empty() { none } else { name }
}

// Two names have the same key if a person would take them for the same. Pasted text can have odd
// spaces, and characters that don't show.
pub fn key_of(name: Str) -> Text {
  shown = unicode.split_where(name, unicode.is_default_ignorable).join("")
  unicode.name_key(unicode.words(shown).join(" "))
}

// Two systems with one name would have steps that can't be told apart, and a team that was spelled
// two ways would get two bills.
pub spec fn has_clear_names(systems: [System]) -> Bool {
  every later in 0..systems.size {
    every earlier in 0..later { are_clear(systems[earlier].details, systems[later].details) }
  }
}

spec fn are_clear(a: Details, b: Details) -> Bool {
  key_of(a.name) != key_of(b.name) and (a.team == b.team or key_of(a.team) != key_of(b.team))
}

// Whether a system has this name, other than the one whose id is `own`.
pub fn is_name_taken(systems: [System], name: Str, own: Int?) -> Bool {
  claim result == any it in systems { it.id != own and key_of(it.details.name) == key_of(name) }

  wanted = key_of(name)
  systems.any(other => other.id != own and key_of(other.details.name) == wanted)
}

// Whether `typed` is the same name as `name`, in another spelling.
pub fn is_respelling(name: Str, typed: Str) -> Bool {
  typed != name and key_of(typed) == key_of(name)
}

// Spells the team as the other systems do, if any of them is in it.
pub fn in_known_team(systems: [System], details: Details, own: Int?) -> Details {
  claim result == Details { ..details, team: result.team }
  claim key_of(result.team) == key_of(details.team)
  claim result.team == details.team
    or any it in systems { it.id != own and it.details.team == result.team }

  wanted = key_of(details.team)
  member = systems.first_where(it => it.id != own and key_of(it.details.team) == wanted)
    else return details
  Details { ..details, team: member.details.team }
}

// Gives this spelling to every system in the team.
pub fn with_team_spelled(systems: [System], team: Name) -> List<System> {
  claim if has_clear_names(systems) { has_clear_names(result) }

  wanted = key_of(team)
  systems.map(system => if key_of(system.details.team) == wanted {
    System { ..system, details: Details { ..system.details, team } }
  } else {
    copy system
  })
}

// Numbers each repeat of a name, as in "Grants (2)", and spells each team as its first system does.
pub fn with_clear_names(systems: [System]) -> List<System> {
  claim has_clear_names(result) and result.size == systems.size
  claim every at, system in systems { is_renaming(result[at], system) }
  claim if has_clear_names(systems) { result == systems }

  var done = List<System>()
  var names = Set<Text>(), teams = Map<Text, Name>()
  for count, system in systems {
    invariant done.size == count and has_clear_names(done)
    invariant every at in 0..count { is_renaming(done[at], systems[at]) }
    invariant if has_clear_names(systems) { done == systems[..count] }
    invariant every it in done {
      names.has(key_of(it.details.name)) and teams.get(key_of(it.details.team)) == it.details.team
    }

    invariant every name in names {
      any it in done { key_of(it.details.name) == name }
    }

    invariant every key, team in teams {
      key_of(team) == key and any it in done { it.details.team == team }
    }

    name = free_name(system.details.name, names, systems)
    names.add(key_of(name))
    team = copy teams.get_or_insert(key_of(system.details.team), system.details.team)
    done.push(System { ..system, details: Details { ..system.details, name, team } })
  }

  done
}

// Whether only the name and the spelling of the team may differ.
pub spec fn is_renaming(after: System, before: System) -> Bool {
  (name, team) = (after.details.name, after.details.team)
  after == System { ..before, details: Details { ..before.details, name, team } }
    and key_of(team) == key_of(before.details.team)
}

// A numbered name mustn't be one that a later system already has.
fn free_name(name: Name, used: Set<Text>, systems: [System]) -> Name {
  claim not used.has(key_of(result)) and (result == name or used.has(key_of(name)))

  if not used.has(key_of(name)) { return name }
  var number = 2
  loop {
    numbered = "{name} ({number})"
    if not used.has(key_of(numbered)) and not is_name_taken(systems, numbered, none) {
      return numbered
    }

    number += 1
  }
}

expect read_name(" Tax\u{a0}") == "Tax" and read_name("\u{a0} ") is none
