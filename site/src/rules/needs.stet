// Which systems rely on which, directly or through others.
import ./system { System }

pub spec fn has_need(systems: [System], id: Int, need: Int) -> Bool {
  any system in systems { system.id == id and system.needs.has(need) }
}

spec fn is_needed_by(systems: [System], users: [Int], need: Int) -> Bool {
  any user in users { has_need(systems, user, need) }
}

// Each of these systems is needed by one of them, which can only be if their needs go round.
spec fn is_circle(systems: [System], ids: [Int]) -> Bool {
  ids.size > 0 and every id in ids { is_needed_by(systems, ids, id) }
}

pub spec fn has_no_circle(systems: [System]) -> Bool {
  every ids: List<Int> { not is_circle(systems, ids) }
}

// Whether there would be a circle, if `user` needed `need` too.
pub spec fn would_close_circle(systems: [System], user: Int, need: Int) -> Bool {
  any ids: List<Int> { would_be_circle(systems, user, need, ids) }
}

spec fn would_be_circle(systems: [System], user: Int, need: Int, ids: [Int]) -> Bool {
  ids.size > 0 and every id in ids {
    is_needed_by(systems, ids, id) or (id == need and ids.has(user))
  }
}

// Sets aside the systems that none of the rest needs, until only circles can be left.
pub fn has_circle(systems: [System]) -> Bool {
  proved require every system in systems {
    every need in system.needs { systems.any(other => other.id == need) }
  }

  claim result == not has_no_circle(systems)

  var left = systems.map(system => system.id)
  loop {
    invariant every ids: List<Int> {
      if is_circle(systems, ids) {
        every id in ids { left.has(id) }
      }
    }

    needed = left.filter(id => systems.any(user => user.needs.has(id) and left.has(user.id)))
    if needed.size == left.size {
      prove left.is_empty() or is_circle(systems, left)
      return not left.is_empty()
    }

    left = needed
  }
}

// Returns the ids of what a system needs, what those need, and so on.
pub fn all_needs(systems: [System], id: Int) -> Set<Int> {
  proved require systems.all_distinct(system => system.id)
  claim are_all_needs(systems, id, result)

  var found = Set<Int>()
  var waiting: List<Int> = [id]
  while waiting.pop() is some(next) {
    invariant every user in waiting { user == id or found.has(user) }
    invariant waiting.has(id) or has_needs_of(systems, id, found)
    invariant every user in found { waiting.has(user) or has_needs_of(systems, user, found) }
    invariant has_only_needs(systems, id, found)

    system = systems.first_where(it => it.id == next) else continue
    note_needs(system.needs, edit found, edit waiting)
  }

  found
}

fn note_needs(needs: [Int], edit found: Set<Int>, edit waiting: List<Int>) {
  claim every id: Int { found.has(id) == ((old found).has(id) or needs.has(id)) }
  claim every id: Int {
    waiting.has(id) == ((old waiting).has(id) or (needs.has(id) and not (old found).has(id)))
  }

  for need in needs {
    if not found.has(need) {
      found.add(need)
      waiting.push(need)
    }
  }
}

// `found` has just what's needed by this system, or by another that's in it.
pub spec fn are_all_needs(systems: [System], id: Int, found: Set<Int>) -> Bool {
  has_needs_of(systems, id, found)
    and (every user in found { has_needs_of(systems, user, found) })
    and has_only_needs(systems, id, found)
}

spec fn has_needs_of(systems: [System], id: Int, found: Set<Int>) -> Bool {
  every need: Int {
    if has_need(systems, id, need) { found.has(need) }
  }
}

spec fn has_only_needs(systems: [System], id: Int, found: Set<Int>) -> Bool {
  every need in found {
    has_need(systems, id, need) or any user in found { has_need(systems, user, need) }
  }
}

// A new need closes a circle just if what's needed is the system itself, or already relies on it.
pub proof fn when_a_need_closes_a_circle(systems: [System], id: Int, need: Int, below: Set<Int>) {
  require has_no_circle(systems) and are_all_needs(systems, need, below)
  claim would_close_circle(systems, id, need) == (need == id or below.has(id))

  if need == id {
    prove would_be_circle(systems, id, need, [need])
  } else if below.has(id) {
    prove would_be_circle(systems, id, need, below.keys() + [need])
  } else {
    // What's left of such a circle, without the systems from `need` down, would be one already.
    prove every ids: List<Int> { not would_be_circle(systems, id, need, ids) } by {
      prove not is_circle(systems, ids)
      prove not is_circle(systems, ids.filter(each => each != need and not below.has(each)))
    }
  }
}

pub proof fn a_safe_need_adds_no_circle(before: [System], after: [System], id: Int, need: Int) {
  require not would_close_circle(before, id, need)
  require every system in after {
    every other in system.needs {
      has_need(before, system.id, other) or (system.id == id and other == need)
    }
  }

  claim has_no_circle(after)
}

pub proof fn no_new_need_no_new_circle(before: [System], after: [System]) {
  require has_no_circle(before)
  require every system in after {
    every need in system.needs { has_need(before, system.id, need) }
  }

  claim has_no_circle(after)
}

// A system relies on all that one of its needs does, and on that need too.
pub proof fn a_user_has_more_needs(
  systems: [System],
  user: Int,
  more: Set<Int>,
  need: Int,
  fewer: Set<Int>,
) {
  require has_no_circle(systems) and has_need(systems, user, need)
  require are_all_needs(systems, user, more) and are_all_needs(systems, need, fewer)
  claim more.size > fewer.size

  prove not fewer.has(need) by { prove not is_circle(systems, fewer.keys()) }
  prove every id in fewer { more.has(id) } by {
    prove not is_circle(systems, fewer.keys().filter(each => not more.has(each)))
  }

  pigeonhole(fewer.keys() + [need], id => id, more.keys())
}
