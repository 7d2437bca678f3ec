// A store for working out what values may be where. A cell holds a set of values, and has a set of
// uses. Each use meets each value of its cell exactly once, whichever of the two came first.

pub type Cell = Size

// Gives each distinct item a number, counting from 0.
pub type Numbering<T: Key + Copy + Owned> {
  pub readonly items: List<T> = [],
  numbers: Map<T, Size> = Map(),
}

pub fn Numbering.new() -> Numbering<T> { Numbering {} }

pub fn Numbering.number(edit self, item: T) -> Size {
  from item

  if @numbers.get(item) is some(number) { return number }
  @numbers[item] = @items.size
  @items.push(item)
  @items.size - 1
}

type Contents { values: Set<Size> = Set(), uses: Set<Size> = Set() }

pub type Cells<Location: Key + Copy + Owned, Value: Key + Copy + Owned, Use: Key + Copy + Owned> {
  locations: Numbering<Location> = Numbering(),
  values: Numbering<Value> = Numbering(),
  uses: Numbering<Use> = Numbering(),
  contents: List<Contents> = [],
  meetings: List<(Size, Size)> = [],
}

pub fn Cells.new() -> Cells<Location, Value, Use> { Cells {} }

pub fn Cells.at(edit self, location: Location) -> Cell {
  from location

  cell = @locations.number(location)
  if cell == @contents.size { @contents.push(Contents {}) }
  cell
}

pub fn Cells.add(edit self, cell: Cell, value: Value) {
  from value

  added = @values.number(value)
  if not @contents[cell].values.add(added) { return }
  for use in @contents[cell].uses { @meetings.push((use, added)) }
}

pub fn Cells.watch(edit self, cell: Cell, use: Use) {
  from use

  added = @uses.number(use)
  if not @contents[cell].uses.add(added) { return }
  for value in @contents[cell].values { @meetings.push((added, value)) }
}

// Returns a use and a value that haven't met yet.
pub fn Cells.next(edit self) -> (Use, Value)? {
  (use, value) = try @meetings.pop()
  (@uses.items[use], @values.items[value])
}

pub fn Cells.is_empty(self, cell: Cell) -> Bool { @contents[cell].values.is_empty() }

pub fn Cells.values_in(self, cell: Cell) -> List<Value> {
  @contents[cell].values.map(value => @values.items[value])
}

test "each use meets each value of its cell once" (steps: List<(Bool, Bool, u8)>) {
  var cells = Cells<Bool, u8, u8>(), values = Set<(Bool, u8)>(), uses = Set<(Bool, u8)>()
  var met = List<(u8, u8)>(), expected = List<(u8, u8)>()
  for (is_value, location, number) in steps {
    cell = cells.at(location)
    if is_value { cells.add(cell, number % 3) } else { cells.watch(cell, number % 3) }
    if is_value { values.add((location, number % 3)) } else { uses.add((location, number % 3)) }
  }

  while cells.next() is some(meeting) { met.push(meeting) }
  for use in uses {
    for value in values {
      if use.0 == value.0 { expected.push((use.1, value.1)) }
    }
  }

  expect met.sorted() == expected.sorted()
}
