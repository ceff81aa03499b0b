// Chooses which cells of a table to round up, so that no row or column changes its total.
//
// Each row and column is a *line*, which needs some number of its cells rounded up. A *path* runs
// from line to line through the cells where they cross. It leaves a row through a cell that's down,
// and a column through one that's up, so flipping all its cells changes only the lines at its ends.
// Paths first give each line the number that it needs. Then each cell in turn goes up if a path
// leads from its column back to its row, and is closed to later paths.
import big { Nat }
import ./fraction { Positive }

pub data Cell { row: Size, column: Size }

// A cell holds `parts[row][column] / whole`, which is less than 1.
pub data Table { whole: Positive, columns: Size, parts: List<List<Nat>> }
  where every row in parts { row.size == columns }

// Lines are numbered with the rows first.
type Grid {
  is_up: List<List<Bool>>,
  is_open: List<List<Bool>>,    // The cell may still be flipped.
  crossings: List<List<Size>>,  // for each line, those that it meets in a cell that was ever open
}

// How a search came to a line.
type Step { previous: Size, distance: Size }

fn Grid.new(table: Table, open_cells: [Cell]) -> Grid {
  rows = table.parts.size
  is_up = List.filled(rows, List.filled(table.columns, false))
  var is_open = copy is_up, crossings = List.filled(rows + table.columns, List<Size>())
  for cell in open_cells {
    is_open[cell.row][cell.column] = true
    crossings[cell.row].push(rows + cell.column)
    crossings[rows + cell.column].push(cell.row)
  }

  Grid { is_up, is_open, crossings }
}

fn Grid.line_of_column(self, column: Size) -> Size { @is_up.size + column }

fn Grid.cell_between(self, line: Size, other: Size) -> Cell {
  Cell { row: min(line, other), column: max(line, other) - @is_up.size }
}

// A path can go straight from one line to the other.
fn Grid.leads(self, from: Size, to: Size) -> Bool {
  cell = @cell_between(from, to)
  @is_open[cell.row][cell.column] and @is_up[cell.row][cell.column] == (from > to)
}

// Returns a step for each line that a path from `start` can reach.
fn Grid.search(self, start: Size) -> List<Step?> {
  var steps = List<Step?>.filled(@crossings.size, none), pending: List<Size> = [start]
  steps[start] = Step { previous: start, distance: 0 }
  while pending.pop() is some(line) {
    distance = (steps[line] else panic("a pending line has been reached")).distance + 1
    for next in @crossings[line] {
      if steps[next] is none and @leads(line, next) {
        steps[next] = Step { previous: line, distance }
        pending.push(next)
      }
    }
  }

  steps
}

fn Grid.flip_path(edit self, steps: [Step?], end: Size) {
  var line = end
  while steps[line] is some(step) and step.distance > 0 {
    cell = @cell_between(step.previous, line)
    @is_up[cell.row][cell.column] = step.previous < line
    line = step.previous
  }
}

// Rounds up one more cell in the row, and one more in a column that lacks one.
fn Grid.add_to_row(edit self, row: Size, edit lacking: List<Size>) {
  steps = @search(row)
  for column in 0..lacking.size {
    end = @line_of_column(column)
    if lacking[column] > 0 and steps[end] is not none {
      @flip_path(steps, end)
      lacking[column] -= 1
      return
    }
  }

  panic("a table with whole totals can always be rounded")
}

// Rounds a cell up if the open ones can make up for that, and closes it either way.
fn Grid.settle(edit self, cell: Cell) {
  @is_open[cell.row][cell.column] = false
  if @is_up[cell.row][cell.column] { return }
  steps = @search(@line_of_column(cell.column))
  if steps[cell.row] is none { return }
  @flip_path(steps, cell.row)
  @is_up[cell.row][cell.column] = true
}

pub fn total(numbers: [Nat]) -> Nat {
  var sum = Nat.zero()
  for number in numbers { sum = sum.add(number) }
  sum
}

// How many of a line's cells have to be rounded up.
fn quota(parts: [Nat], whole: Positive) -> Size {
  count = (total(parts).div_rem(whole) else panic("a whole isn't 0")).quotient
  Size(count.to_u64() else panic("each part is less than 1"))
}

// Returns which cells are rounded up. Every line has to add up to a whole number, and `order` lists
// the cells that aren't 0. Each of those goes up if it can, given the ones before it.
pub fn choose(table: Table, order: [Cell]) -> List<List<Bool>> {
  var grid = Grid(table, order)
  var lacking =
    List.filled_by(table.columns, column => quota(table.parts.map(row => row[column]), table.whole))
  for row, parts in table.parts {
    for _ in 0..quota(parts, table.whole) { grid.add_to_row(row, edit lacking) }
  }

  for cell in order { grid.settle(cell) }

  take grid.is_up
}
