import ./samples { sample }

// Whether following from 1 to `steps` needs can lead from one system to the other.
fn has_path(systems: [System], from: Int, to: Int, steps: Int) -> Bool {
  steps > 0
    and systems[from].needs.any(need => need == to or has_path(systems, need, to, steps - 1))
}

// The proofs describe a circle as a group of systems, so this compares that with following paths.
test "among three systems, a circle is just a path that comes back" {
  choices: List<List<Int>> = [[], [0], [1], [2], [0, 1], [0, 2], [1, 2], [0, 1, 2]]
  for choice in 0..512 {
    systems = List.filled_by(3, id => sample(id, needs: choices[(choice >> (3 * id)) % 8]))
    expect has_circle(systems) == systems.any(it => has_path(systems, it.id, it.id, 3))
    expect all_needs(systems, 0) == Set.of([0, 1, 2].filter(id => has_path(systems, 0, id, 3)))
  }
}
