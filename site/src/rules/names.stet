// Names as people type them, where case and spacing make no difference.
import unicode
import ./system { Details, Name, System }

pub fn read_name(typed: Str) -> Name? {
  // Nobody would take it for an empty name.
  claim if result is some(name) { key_of(name) != "" }

  name = try Name.of(unicode.trim(typed))
  if key_of(name).is_empty() { none } else { name }
}

// Two names have the same key if a person would take them for the same. Pasted text can have odd
// spaces, and characters that don't show.
pub fn key_of(name: Str) -> Text {
  shown = unicode.split_where(name, unicode.is_default_ignorable).join("")
  unicode.name_key(unicode.words(shown).join(" "))
}

// What a system is known by, once another tab may have changed the plan. The id alone won't do,
// since different plans can have the same ids. So a renamed system counts as another.
pub fn identity(system: System) -> (Int, Text) { (system.id, key_of(system.details.name)) }

// Says why a change to this system was refused.
pub fn describe_gone(system: System) -> Text {
  name = set_apart(system.details.name)
  "This wasn't saved, since {name} has been removed, replaced or renamed in another tab."
}

// Two systems with one name would have steps that can't be told apart, and a team that was spelled
// two ways would get two bills.
pub spec fn has_clear_names(systems: [System]) -> Bool {
  every later in 0..systems.size {
    every earlier in 0..later { are_clear(systems[earlier].details, systems[later].details) }
  }
}

spec fn are_clear(a: Details, b: Details) -> Bool {
  key_of(a.name) != key_of(b.name) and (a.team == b.team or key_of(a.team) != key_of(b.team))
}

// Whether a system has this name, other than the one whose id is `own`.
pub fn is_name_taken(systems: [System], name: Str, own: Int?) -> Bool {
  claim result == any it in systems { it.id != own and key_of(it.details.name) == key_of(name) }

  wanted = key_of(name)
  systems.any(other => other.id != own and key_of(other.details.name) == wanted)
}

// Whether `typed` is the same name as `name`, in another spelling.
pub fn is_respelling(name: Str, typed: Str) -> Bool {
  typed != name and key_of(typed) == key_of(name)
}

// Spells the team as the other systems do, if any of them is in it.
pub fn in_known_team(systems: [System], details: Details, own: Int?) -> Details {
  claim result == Details { ..details, team: result.team }
  claim key_of(result.team) == key_of(details.team)
  claim result.team == details.team
    or any it in systems { it.id != own and it.details.team == result.team }

  wanted = key_of(details.team)
  member = systems.first_where(it => it.id != own and key_of(it.details.team) == wanted)
    else return details
  Details { ..details, team: member.details.team }
}

// Gives this spelling to every system in the team.
pub fn with_team_spelled(systems: [System], team: Name) -> List<System> {
  wanted = key_of(team)
  systems.map(system => if key_of(system.details.team) == wanted {
    System { ..system, details: Details { ..system.details, team } }
  } else {
    copy system
  })
}

// Numbers each repeat of a name, as in "Grants (2)", and spells each team as its first system does.
pub fn with_clear_names(systems: [System]) -> List<System> {
  claim has_clear_names(result) and result.size == systems.size
  claim every at, system in systems { is_renaming(result[at], system) }
  claim if has_clear_names(systems) { result == systems }

  var done = List<System>()
  var names = Set<Text>(), teams = Map<Text, Name>()
  for count, system in systems {
    invariant done.size == count and has_clear_names(done)
    invariant every at in 0..count { is_renaming(done[at], systems[at]) }
    invariant if has_clear_names(systems) { done == systems[..count] }
    invariant every it in done {
      names.has(key_of(it.details.name)) and teams.get(key_of(it.details.team)) == it.details.team
    }

    invariant every name in names {
      any it in done { key_of(it.details.name) == name }
    }

    invariant every key, team in teams {
      key_of(team) == key and any it in done { it.details.team == team }
    }

    name = free_name(system.details.name, names, systems)
    names.add(key_of(name))
    team = copy teams.get_or_insert(key_of(system.details.team), system.details.team)
    done.push(System { ..system, details: Details { ..system.details, name, team } })
  }

  done
}

// Whether only the name and the spelling of the team may differ.
pub spec fn is_renaming(after: System, before: System) -> Bool {
  (name, team) = (after.details.name, after.details.team)
  after == System { ..before, details: Details { ..before.details, name, team } }
    and key_of(team) == key_of(before.details.team)
}

// A numbered name mustn't be one that a later system already has.
fn free_name(name: Name, used: Set<Text>, systems: [System]) -> Name {
  claim not used.has(key_of(result)) and (result == name or used.has(key_of(name)))

  if not used.has(key_of(name)) { return name }
  var number = 2
  loop {
    numbered = "{name} ({number})"
    if not used.has(key_of(numbered)) and not is_name_taken(systems, numbered, none) {
      return numbered
    }

    number += 1
  }
}

// Use this for any name that's drawn in a line with other text. A browser would take the figures
// and names that follow a right-to-left name for part of it, and turn them round. So such a name is
// put between the invisible characters that open and close an isolate (Unicode's UAX #9).
pub fn set_apart(name: Str) -> Text {
  if not name.chars.any(affects_direction) { return name }

  // A pasted name may open or close isolates of its own, or end the paragraph, which closes them
  // all.
  chars = name.chars.list()
  opened = chars.count(c => c is '\u{2066}'..='\u{2068}')
  closed = chars.count(c => c == '\u{2069}')
  one_line = unicode.split_where(name, ends_paragraph).join(" ")
  "{"\u{2066}".repeat(closed + 1)}{one_line}{"\u{2069}".repeat(opened + 1)}"
}

table affects_direction(c: Char) -> Bool {
  // Unicode keeps these blocks for scripts that run from right to left.
  '\u{590}'..='\u{8ff}' or '\u{fb1d}'..='\u{fdff}' or '\u{fe70}'..='\u{feff}' => true
  '\u{10800}'..='\u{10fff}' or '\u{1e800}'..='\u{1efff}' => true
  // These don't show, and only set a direction.
  '\u{200f}' or '\u{202a}'..='\u{202e}' or '\u{2066}'..='\u{2069}' => true
  else => false
}

fn ends_paragraph(c: Char) -> Bool {
  c is '\n' | '\r' | '\u{1c}'..='\u{1e}' | '\u{85}' | '\u{2029}'
}

// Writes names as in "A, B and C".
pub fn in_a_list(names: [Text]) -> Text {
  shown = names.map(name => set_apart(name))
  if shown.size < 2 { return shown.join("") }
  "{shown[..shown.size - 1].join(", ")} and {shown[shown.size - 1]}"
}

expect in_a_list(["A"]) == "A" and in_a_list(["A", "B"]) == "A and B"
expect set_apart("Tâx – 税") == "Tâx – 税" and set_apart("מס") == "\u{2066}מס\u{2069}"
expect read_name(" Tax\u{a0}") == "Tax" and read_name("\u{a0} ") is none
