test "an animal may be listed before its parents" {
  parents = [Parents { sire: 2, dam: 1 }, Parents { sire: 2 }, Parents {}]
  expect Pedigree(parents).generations == [2, 1, 0]
  expect Pedigree([]).size() == 0
}

test "an animal that is its own parent or ancestor is rejected, with just the loop" {
  expect Pedigree([Parents { dam: 0 }]) fails OwnAncestor { line: [0, 0] }

  parents = [Parents { sire: 1 }, Parents { dam: 2 }, Parents { sire: 3, dam: 1 }, Parents {}]
  expect Pedigree(parents) fails OwnAncestor { line: [1, 2, 1] }
}

test "a very long line doesn't overflow the stack" {
  parents = List.filled_by(100_000, id => Parents { sire: Id(id + 1) }) + [Parents {}]
  expect Pedigree(parents).generations[0] == 100_000
}

fn descends_from(parents: [Parents], child: Id, ancestor: Id, steps: Int) -> Bool {
  steps > 0 and parents[child].known().any(parent => {
    parent == ancestor or descends_from(parents, parent, ancestor, steps - 1)
  })
}

// The choices are the three animals, and then an unknown parent.
fn parent_of_three(choice: Size) -> Id? {
  if choice < 3 { Id(choice) } else { none }
}

test "of all pedigrees of three animals, just those with a loop are rejected" {
  for code in 0..4096 {
    parents = List.filled_by(3, id => Parents {
      sire: parent_of_three((code >> (4 * id)) & 3),
      dam: parent_of_three((code >> (4 * id + 2)) & 3),
    })

    has_loop = [0, 1, 2].any(id => descends_from(parents, Id(id), Id(id), 3))

    _ = Pedigree(parents) catch OwnAncestor(found) {
      expect has_loop and found.line.first() == found.line.last()
      for at in 1..found.line.size {
        expect parents[found.line[at - 1]].known().has(found.line[at])
      }

      continue
    }

    expect not has_loop
  }
}
