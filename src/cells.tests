type Few = Int where 0 <= it <= 2
type Step = add(cell: Few, Few) | watch(cell: Few, Few) | connect(Few, Few) | meet

test "each use meets each value of its cell once" (steps: List<Step>) {
  var cells = Cells<Int, Int, Int>(), met = List<(Int, Int)>()
  var values = Set<(Int, Int)>(), uses = Set<(Int, Int)>(), connections = List<(Int, Int)>()

  // This puts the three values on both sides of a word's end.
  for filler in 3..65 { cells.add(cells.at(3), filler) }
  for step in steps {
    match step {
      :add(cell, value) => {
        cells.add(cells.at(cell), value)
        values.add((cell, value))
      }
      :watch(cell, use) => {
        cells.watch(cells.at(cell), use)
        uses.add((cell, use))
      }
      :connect(from, to) => {
        cells.connect(cells.at(from), cells.at(to))
        connections.push((from, to))
      }
      :meet => if cells.next() is some(meeting) { met.push(meeting) }
    }
  }

  while cells.next() is some(meeting) { met.push(meeting) }

  for _ in connections {
    for (from, to) in connections {
      for (cell, value) in values.keys() {
        if cell == from { values.add((to, value)) }
      }
    }
  }

  var expected = List<(Int, Int)>()
  for use in uses {
    for value in values {
      if use.0 == value.0 { expected.push((use.1, value.1)) }
    }
  }

  expect met.sorted() == expected.sorted()
}
