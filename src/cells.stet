// A store for working out what values may be where. A cell holds a set of values, and has a set of
// uses. Each use meets each value of its cell exactly once, whichever of the two came first.

pub type Cell = Size

// Gives each distinct item a number, counting from 0.
pub type Numbering<T: Key + Copy + Owned> {
  pub readonly items: List<T> = [],
  numbers: Map<T, Size> = Map(),
}
  claim every item, number in @numbers { number < @items.size and @items[number] == item }

pub fn Numbering.new() -> Numbering<T> { Numbering {} }

pub fn Numbering.number(edit self, item: T) -> Size {
  from item
  claim result < @items.size and @items[result] == item
  claim (old @items).is_prefix_of(@items)

  if @numbers.get(item) is some(number) { return number }
  @numbers[item] = @items.size
  @items.push(item)
  @items.size - 1
}

// A sparse set of values' numbers, 64 to a word, since most of the work is copying them.
type Bits { words: Map<Size, u64> = Map() }

fn Bits.numbers(self) -> List<Size> {
  var numbers = List<Size>()
  for index, word in @words {
    var left = word
    while left != 0 {
      numbers.push(64 * index + left.trailing_zeros())
      left &= left - 1
    }
  }

  numbers
}

type Contents {
  settled: Bits = Bits {},  // The values that have been passed on to the uses and the targets.
  fresh: Bits = Bits {},    // Those that haven't yet.
  uses: Set<Size> = Set(),
  targets: Set<Cell> = Set(),
}

pub type Cells<Location: Key + Copy + Owned, Value: Key + Copy + Owned, Use: Key + Copy + Owned> {
  locations: Numbering<Location> = Numbering(),
  values: Numbering<Value> = Numbering(),
  uses: Numbering<Use> = Numbering(),
  contents: List<Contents> = [],
  changed: Deque<Cell> = Deque(),  // The cells that have fresh values.
  meetings: List<(Size, Size)> = [],
}

pub fn Cells.new() -> Cells<Location, Value, Use> { Cells {} }

pub fn Cells.at(edit self, location: Location) -> Cell {
  from location

  cell = @locations.number(location)
  if cell == @contents.size { @contents.push(Contents {}) }
  cell
}

pub fn Cells.add(edit self, cell: Cell, value: Value) {
  number = @values.number(value)
  @add_word(cell, number / 64, u64(1) << (number % 64))
}

fn Cells.add_word(edit self, cell: Cell, index: Size, word: u64) {
  added = word & ~(@contents[cell].settled.words.get(index) else 0)
  if added == 0 { return }
  if @contents[cell].fresh.words.is_empty() { @changed.push_back(cell) }
  @contents[cell].fresh.words.get_or_insert(index, 0) |= added
}

// Gives `to` every value that `from` has or ever gets.
pub fn Cells.connect(edit self, from: Cell, to: Cell) {
  if not @contents[from].targets.add(to) { return }
  for index, word in copy @contents[from].settled.words { @add_word(to, index, word) }
}

pub fn Cells.watch(edit self, cell: Cell, use: Use) {
  added = @uses.number(use)
  if not @contents[cell].uses.add(added) { return }
  for value in @contents[cell].settled.numbers() { @meetings.push((added, value)) }
}

// Returns a use and a value that haven't met yet.
pub fn Cells.next(edit self) -> (Use, Value)? {
  while @meetings.is_empty() { @settle(try @changed.pop_front()) }
  (use, value) = try @meetings.pop()
  (@uses.items[use], @values.items[value])
}

fn Cells.settle(edit self, cell: Cell) {
  fresh = replace(edit @contents[cell].fresh, Bits {})
  for index, word in fresh.words {
    @contents[cell].settled.words.get_or_insert(index, 0) |= word
  }

  for target in @contents[cell].targets.keys() {
    for index, word in fresh.words { @add_word(target, index, word) }
  }

  if @contents[cell].uses.is_empty() { return }
  for value in fresh.numbers() {
    for use in @contents[cell].uses { @meetings.push((use, value)) }
  }
}

// These two are only up to date when `next` has nothing left.
pub fn Cells.is_empty(self, cell: Cell) -> Bool { @contents[cell].settled.words.is_empty() }

pub fn Cells.values_in(self, cell: Cell) -> List<Value> {
  @contents[cell].settled.numbers().map(value => @values.items[value])
}
