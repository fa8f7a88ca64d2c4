// What a system is known by, once another tab may have changed the plan. The id alone won't do,
// since different plans can have the same ids. So a renamed system counts as another.
import ./names { key_of }
import ./system { System }
import ./wording { set_apart }

pub fn identity(system: System) -> (Int, Text) { (system.id, key_of(system.details.name)) }

// The names' keys take time to work out, so that's left until the ids match.
pub fn is_same_system(a: System, b: System) -> Bool {
  claim result == (identity(a) == identity(b))

  a.id == b.id and key_of(a.details.name) == key_of(b.details.name)
}

// Says why a change to this system was refused.
pub fn describe_gone(system: System) -> Text {
  name = set_apart(system.details.name)
  "This wasn't saved, since {name} has been removed, replaced or renamed in another tab."
}
