import ./samples { sample }

test "case, spacing and what doesn't show make no difference to a name" {
  typed = each("tax  office ", "TAX\tOffice", "Tax\u{a0}Office", "Tax Of\u{ad}fice\u{200b}")
  expect key_of(typed) == key_of("Tax Office")
}

expect key_of("Road") != key_of("Roads") and key_of("Tax Office") != key_of("TaxOffice")

fn mended(names: [(Name, Name)]) -> List<Text> {
  systems = List.filled_by(names.size, id => {
    var system = sample(id, team: names[id].1)
    system.details.name = names[id].0
    system
  })

  with_clear_names(systems).map(system => "{system.details.name}/{system.details.team}")
}

test "a repeated name is numbered, and a team keeps its first spelling" {
  expect mended([("A", "Tax"), ("A", "tax "), ("a", "Roads"), ("B", "TAX")])
    == ["A/Tax", "A (2)/Tax", "a (3)/Roads", "B/Tax"]
}

test "a number isn't taken from a later system that has it" {
  expect mended([("A", "Tax"), ("A", "Tax"), ("A (2)", "Tax")])
    == ["A/Tax", "A (3)/Tax", "A (2)/Tax"]
}
