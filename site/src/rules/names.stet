// Names as people type them, where case and spacing make no difference.
import unicode
import ./system { Name }

pub fn read_name(typed: Str) -> Name? { Name.of(unicode.trim(typed)) }

// Returns the one of `known` that a person would take for the same name.
pub fn same_name(known: [Name], typed: Str) -> Name? {
  known.first_where(name => key_of(name) == key_of(typed))
}

fn key_of(name: Str) -> Text {
  unicode.name_key(unicode.trim(name).words().list().join(" "))
}

expect read_name(" Tax\u{a0}") == "Tax" and read_name("\u{a0} ") is none
expect same_name(["Roads", "Tax Office"], "tax  office ") == "Tax Office"
expect same_name(["Roads"], "Road") is none
