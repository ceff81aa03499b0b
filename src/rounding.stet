// Chooses which cells of a table to round up, so that no row or column changes its total.
//
// The last column holds each row's *spare*. A row may *avoid* its spare, and is then *left out* if
// that's rounded up. booking.stet says what these mean for a charity.
//
// Each row and column is a *line*, which needs some number of its cells rounded up. A *path* runs
// from line to line through the cells where they cross. It leaves a row through a cell that's down,
// and a column through one that's up, so flipping all its cells changes only the lines at its ends.
// Paths first give each line the number that it needs, and next bring down as many avoided spares
// as they can. Then each cell in turn goes up if a path leads from its column back to its row, and
// is closed to later paths.
import big { Nat }
import ./fraction { Positive }
import ./lemmas
import ./naturals { item }

part proofs/avoiding, proofs/rounding

pub data Cell { row: Size, column: Size }

// A cell holds `parts[row][column] / whole`, which is less than 1.
pub data Table { whole: Positive, columns: Size, parts: List<List<Nat>>, avoids_spare: List<Bool> }
  where columns > 0
    and avoids_spare.size == parts.size
    and every row in parts { row.size == columns }

pub fn Table.spare_column(self) -> Size { @columns - 1 }

pub spec fn Table.part(self, row: Int, column: Int) -> Int {
  claim result >= 0

  if 0 <= row < @parts.size { item(@parts[row], column) } else { 0 }
}

pub spec fn Table.row_total(self, row: Int) -> Int {
  range_list(0, @columns).sum(column => @part(row, column))
}

pub spec fn Table.column_total(self, column: Int) -> Int {
  range_list(0, @parts.size).sum(row => @part(row, column))
}

// Every part is less than 1, and every line adds up to a whole number.
pub spec fn Table.is_valid(self) -> Bool {
  whole = @whole.value()
  (every row in 0..@parts.size {
    every column in 0..@columns { @part(row, column) < whole }
  })
    and (every row in 0..@parts.size { @row_total(row) % whole == 0 })
    and (every column in 0..@columns { @column_total(column) % whole == 0 })
}

pub spec fn Table.has_cell(self, cell: Cell) -> Bool {
  cell.row < @parts.size and cell.column < @columns
}

// The order has each cell that isn't 0, once, and no other.
pub spec fn Table.is_listed_by(self, order: [Cell]) -> Bool {
  (every cell in order { @has_cell(cell) and @part(cell.row, cell.column) > 0 })
    and (every at in 0..order.size {
      every earlier in 0..at { order[earlier] != order[at] }
    })
    and every row in 0..@parts.size {
      every column in 0..@columns {
        if @part(row, column) > 0 { lists(order, row, column) }
      }
    }
}

pub spec fn lists(cells: [Cell], row: Int, column: Int) -> Bool {
  any cell in cells { cell.row == row and cell.column == column }
}

// It's 1 if the cell is marked, and otherwise 0.
pub spec fn mark(marks: [List<Bool>], row: Int, column: Int) -> Int {
  claim 0 <= result <= 1

  if 0 <= row < marks.size and 0 <= column < marks[row].size and marks[row][column] { 1 } else { 0 }
}

pub spec fn in_row(marks: [List<Bool>], columns: Int, row: Int) -> Int {
  range_list(0, columns).sum(column => mark(marks, row, column))
}

pub spec fn in_column(marks: [List<Bool>], rows: Int, column: Int) -> Int {
  range_list(0, rows).sum(row => mark(marks, row, column))
}

// No 0 is rounded up, and every line keeps its total.
pub spec fn Table.is_rounded_by(self, is_up: [List<Bool>]) -> Bool {
  (rows, whole) = (@parts.size, @whole.value())
  (every row in 0..rows {
    every column in 0..@columns { mark(is_up, row, column) <= @part(row, column) }
  })
    and (every row in 0..rows { in_row(is_up, @columns, row) * whole == @row_total(row) })
    and every column in 0..@columns {
      in_column(is_up, rows, column) * whole == @column_total(column)
    }
}

pub spec data Rival { is_up: List<List<Bool>> }

pub spec fn Table.avoids(self, row: Int) -> Bool { 0 <= row < @parts.size and @avoids_spare[row] }

// How many rows have an avoided spare that's rounded up.
pub spec fn Table.left_out_count(self, is_up: [List<Bool>]) -> Int {
  range_list(0, @parts.size)
    .sum(row => if @avoids(row) { mark(is_up, row, @spare_column()) } else { 0 })
}

pub spec fn Table.leaves_fewest_out(self, is_up: [List<Bool>]) -> Bool {
  every rival: Rival {
    if @is_rounded_by(rival.is_up) { @left_out_count(is_up) <= @left_out_count(rival.is_up) }
  }
}

pub spec fn agree(a: [List<Bool>], b: [List<Bool>], order: [Cell], count: Int) -> Bool {
  every at, cell in order {
    if at < count {
      mark(a, cell.row, cell.column) == mark(b, cell.row, cell.column)
    }
  }
}

// The cell at this position goes up if any rounding that leaves no more rows out has it up after
// the same earlier choices.
pub spec fn Table.is_up_if_it_can(self, is_up: [List<Bool>], order: [Cell], at: Int) -> Bool {
  opaque
  0 <= at < order.size and every rival: Rival {
    if @is_rounded_by(rival.is_up)
        and @left_out_count(rival.is_up) <= @left_out_count(is_up)
        and agree(rival.is_up, is_up, order, at) {
      mark(rival.is_up, order[at].row, order[at].column)
        <= mark(is_up, order[at].row, order[at].column)
    }
  }
}

// Lines are numbered with the rows first.
type Grid {
  is_up: List<List<Bool>>,
  is_open: List<List<Bool>>,    // The cell may still be flipped.
  crossings: List<List<Size>>,  // for each line, those that it meets in a cell that was ever open
}
  claim @is_open.size == @is_up.size <= @crossings.size
  claim every row in @is_up { row.size == @crossings.size - @is_up.size }
  claim every row in @is_open { row.size == @crossings.size - @is_up.size }
  claim are_crossings(@crossings, @is_open)

// How a search came to a line.
type Step { previous: Size, distance: Size }

fn Grid.new(table: Table, open_cells: [Cell]) -> Grid {
  proved require table.is_listed_by(open_cells)
  claim result.is_open_for(table)
  claim every row in 0..result.rows() {
    every column in 0..result.columns() { mark(result.is_up, row, column) == 0 }
  }

  rows = table.parts.size
  is_up = List.filled(rows, List.filled(table.columns, false))
  var is_open = copy is_up, crossings = List.filled(rows + table.columns, List<Size>())
  for done, cell in open_cells {
    invariant every row in 0..rows {
      every column in 0..table.columns {
        (mark(is_open, row, column) == 1) == lists(open_cells[..done], row, column)
      }
    }

    is_open[cell.row][cell.column] = true
    crossings[cell.row].push(rows + cell.column)
    crossings[rows + cell.column].push(cell.row)
  }

  Grid { is_up, is_open, crossings }
}

fn Grid.line_of_column(self, column: Size) -> Size { @is_up.size + column }

fn Grid.cell_between(self, line: Size, other: Size) -> Cell {
  proved require cross(@rows(), @crossings.size, line, other)

  Cell { row: min(line, other), column: max(line, other) - @is_up.size }
}

// A path can go straight from one line to the other.
fn Grid.leads(self, from: Size, to: Size) -> Bool {
  proved require cross(@rows(), @crossings.size, from, to)
  claim result == @is_step(from, to)

  cell = @cell_between(from, to)
  @is_open[cell.row][cell.column] and @is_up[cell.row][cell.column] == (from > to)
}

// Returns a step for each line that a path from `start` can reach.
fn Grid.search(self, start: Size) -> List<Step?> {
  proved require start < @crossings.size
  claim @are_paths(result, start) and @is_closed(result)

  var steps = List<Step?>.filled(@crossings.size, none), pending: List<Size> = [start]
  steps[start] = Step { previous: start, distance: 0 }
  while pending.pop() is some(line) {
    invariant @are_paths(steps, start) and is_near(steps)
    invariant every waiting in pending { distance_to(steps, waiting) >= 0 }
    invariant every from in 0..steps.size { pending.has(Size(from)) or @is_searched(steps, from) }
    decreases unreached(steps) + pending.size

    spec left = unreached(steps) + pending.size
    distance = (steps[line] else panic("a pending line has been reached")).distance + 1
    for done, next in @crossings[line] {
      invariant @are_paths(steps, start) and is_near(steps)
      invariant distance_to(steps, line) == distance - 1
      invariant unreached(steps) + pending.size == left
      invariant every waiting in pending { distance_to(steps, waiting) >= 0 }
      invariant every from in 0..steps.size {
        from == line or pending.has(Size(from)) or @is_searched(steps, from)
      }

      invariant every to in @crossings[line][..done] {
        if @is_step(line, to) { distance_to(steps, to) >= 0 }
      }

      if steps[next] is none and @leads(line, next) {
        steps[next] = Step { previous: line, distance }
        pending.push(next)
      }
    }
  }

  steps
}

fn Grid.flip_path(edit self, steps: [Step?], start: Size, end: Size) {
  proved require @are_paths(steps, start) and distance_to(steps, end) >= 0
  claim @is_flip_of(old self, start, end)

  var line = end
  while line != start {
    invariant distance_to(steps, line) >= 0 and @is_flip_of(old self, line, end)
    invariant @is_same_within(old self, steps, distance_to(steps, line))
    decreases distance_to(steps, line)

    step = steps[line] else panic("a path leads to the line")
    spec before = self
    cell = @cell_between(step.previous, line)
    @is_up[cell.row][cell.column] = step.previous < line
    proof one_mark_changes(before.is_up, @is_up, @rows(), @columns(), cell.row, cell.column)
    line = step.previous
  }
}

// Rounds up one more cell in the row, and one more in a column that lacks one.
fn Grid.add_to_row(edit self, row: Size, edit lacking: List<Size>, table: ProofOnly<Table>) {
  proved require table.is_valid() and @is_filling(table, lacking) and row < @rows()
  proved require (in_row(@is_up, @columns(), row) + 1) * table.whole.value() <= table.row_total(row)
  claim @is_filling(table, lacking)
  claim every other in 0..@rows() {
    in_row(@is_up, @columns(), other)
      == in_row(old @is_up, @columns(), other) + one_if(other == row)
  }

  steps = @search(row)
  for column in 0..lacking.size {
    invariant every earlier in 0..column {
      lacking[earlier] == 0 or distance_to(steps, @rows() + earlier) < 0
    }

    end = @line_of_column(column)
    if lacking[column] > 0 and steps[end] is not none {
      @flip_path(steps, row, end)
      lacking[column] -= 1
      return
    }
  }

  proof @finds_a_column(table, lacking, steps, row)
  panic("a table with whole totals can always be rounded")
}

// Rounds up a closed cell, and makes up for that along the path from its column to its row.
fn Grid.raise(edit self, cell: Cell, steps: [Step?], table: ProofOnly<Table>) {
  proved require @fits(table) and table.is_rounded_by(@is_up)
  proved require table.has_cell(cell) and table.part(cell.row, cell.column) > 0
  proved require mark(@is_open, cell.row, cell.column) == 0
  proved require mark(@is_up, cell.row, cell.column) == 0
  proved require @are_paths(steps, @rows() + cell.column) and distance_to(steps, cell.row) >= 0
  claim @fits(table) and table.is_rounded_by(@is_up)
  claim @has_raised(old self, cell)

  @flip_path(steps, @line_of_column(cell.column), cell.row)
  spec flipped = @is_up
  @is_up[cell.row][cell.column] = true
  proof one_mark_changes(flipped, @is_up, @rows(), @columns(), cell.row, cell.column)
}

// Finds a row that was reached, and whose spare could go up in place of an avoided one.
fn Grid.find_stand_in(self, table: Table, steps: [Step?]) -> Size? {
  proved require @fits(table) and steps.size == @crossings.size
  claim if result is some(row) {
    row < @rows() and @is_stand_in(table, steps, row)
  } else {
    every row in 0..@rows() { not @is_stand_in(table, steps, row) }
  }

  spare = table.spare_column()
  for row, is_avoided in table.avoids_spare {
    if is_avoided or steps[row] is none { continue }
    if not @is_up[row][spare] and not table.parts[row][spare].is_zero() { return row }
  }

  none
}

// Brings down avoided spares until no more can go, and returns the search that found that. Only
// they are open in the spare column, so each path from it starts by bringing one down.
fn Grid.lower_avoided(edit self, table: Table) -> List<Step?> {
  proved require @is_open_to_avoid(table) and table.is_rounded_by(@is_up)
  claim @is_open_to_avoid(table) and table.is_rounded_by(@is_up)
  claim result.size == @crossings.size and table.is_blocked(@is_up, result)

  spare = table.spare_column()
  loop {
    invariant @is_open_to_avoid(table) and table.is_rounded_by(@is_up)
    decreases table.stand_ins_left(@is_up)

    steps = @search(@line_of_column(spare))
    row = @find_stand_in(table, steps) else {
      proof @ends_blocked(table, steps)
      return steps
    }

    spec before = self
    @raise(Cell { row, column: spare }, steps, proof_only(table))
    proof @uses_a_stand_in(before, table, Cell { row, column: spare })
  }
}

// The cell has just one of its lines among those that were reached. Here the spare column counts as
// two: the avoided spares, which were reached, and the others, which weren't.
fn is_on_edge(table: Table, steps: [Step?], row: Size, column: Size) -> Bool {
  proved require row < table.parts.size and column < table.columns
  proved require steps.size == table.parts.size + table.columns
  claim result == (table.outwardness(steps, row, column) != 0)

  is_column_reached = if column == table.spare_column() {
    table.avoids_spare[row]
  } else {
    steps[table.parts.size + column] is not none
  }

  is_column_reached != (steps[row] is not none)
}

// Leaves as few rows out as it can, and closes the cells on the edge of its last search, since
// flipping one would leave more out. Which rows those are is up to the later choices.
//
// If no row avoids its spare, as without --everyone, this changes nothing: the search reaches no
// row, so no cell is flipped and none is on the edge.
fn Grid.avoid(edit self, table: Table) {
  proved require @is_open_for(table) and table.is_rounded_by(@is_up)
  claim @fits(table) and table.is_rounded_by(@is_up) and table.leaves_fewest_out(@is_up)
  claim every rival: Rival {
    if table.is_rounded_by(rival.is_up) {
      @is_kept_by(rival.is_up)
        == (table.left_out_count(rival.is_up) <= table.left_out_count(@is_up))
    }
  }

  // Closing the other spares makes each path start by bringing down an avoided one. That's done on
  // a copy, since the later choices may still flip those spares, and only its rounding is kept.
  var trial = copy self
  for row, is_avoided in table.avoids_spare {
    if not is_avoided { trial.is_open[row][table.spare_column()] = false }
  }

  steps = trial.lower_avoided(table)
  is_open = List.filled_by(table.parts.size, row => List.filled_by(table.columns, column => {
    @is_open[row][column] and not is_on_edge(table, steps, row, column)
  }))

  prove every row in 0..@rows() {
    every column in 0..@columns() {
      mark(is_open, row, column)
        == if table.outwardness(steps, row, column) == 0 { mark(@is_open, row, column) } else { 0 }
    }
  }

  @is_up = take trial.is_up
  @is_open = is_open
  proof @keeps_fewest_out(table, steps)
}

// Rounds an open cell up if the other open ones can make up for that, and closes it either way.
fn Grid.settle(edit self, cell: Cell, table: ProofOnly<Table>) {
  proved require @fits(table) and table.is_rounded_by(@is_up)
  proved require table.has_cell(cell)
  claim @fits(table) and table.is_rounded_by(@is_up)
  claim @has_closed(old self, cell)
  claim every rival: Rival {
    if table.is_rounded_by(rival.is_up) and (old self).is_kept_by(rival.is_up) {
      mark(rival.is_up, cell.row, cell.column) <= mark(@is_up, cell.row, cell.column)
    }
  }

  if not @is_open[cell.row][cell.column] { return }
  @is_open[cell.row][cell.column] = false
  if @is_up[cell.row][cell.column] { return }
  steps = @search(@line_of_column(cell.column))
  if steps[cell.row] is none {
    proof @stays_down(old self, table, steps, cell)
    return
  }

  @raise(cell, steps, table)
}

// How many of a line's cells have to be rounded up.
fn quota(parts: [Nat], whole: Positive) -> Size {
  proved require every at in 0..parts.size { item(parts, at) < whole.value() }
  claim result == range_list(0, parts.size).sum(at => item(parts, at)) / whole.value()

  proof sum_bounds(range_list(0, parts.size), at => item(parts, at), 0, whole.value())
  count = (naturals.sum(parts).div_rem(whole) else panic("a whole isn't 0")).quotient
  Size(count.to_u64() else panic("each part is less than 1"))
}

fn column_quotas(table: Table) -> List<Size> {
  proved require table.is_valid()
  claim result.size == table.columns
  claim every column, count in result { count * table.whole.value() == table.column_total(column) }

  var quotas = List<Size>()
  for column in 0..table.columns {
    invariant quotas.size == column

    parts = table.parts.map(row => row[column])
    prove every row in 0..parts.size { item(parts, row) == table.part(row, column) }
    quotas.push(quota(parts, table.whole))
  }

  quotas
}

// Finds some rounding that keeps every line's total.
fn first_rounding(table: Table, open_cells: [Cell]) -> Grid {
  proved require table.is_valid() and table.is_listed_by(open_cells)
  claim result.is_open_for(table) and table.is_rounded_by(result.is_up)

  var grid = Grid(table, open_cells), lacking = column_quotas(table)
  proof grid.starts_filling(table, lacking)
  for row, parts in table.parts {
    invariant grid.is_filling(table, lacking) and grid.is_filled_to(table, row, 0)

    prove every column in 0..table.columns { item(parts, column) == table.part(row, column) }
    count = quota(parts, table.whole)
    prove count * table.whole.value() == table.row_total(row)
    for added in 0..count {
      invariant grid.is_filling(table, lacking) and grid.is_filled_to(table, row, added)

      grid.add_to_row(row, edit lacking, proof_only(table))
    }
  }

  proof grid.columns_are_full(table, lacking)
  grid
}

// Returns which cells are rounded up. As few rows as possible are left out. Given that, each cell
// in the order goes up if it can, given those before it.
pub fn choose(table: Table, order: [Cell]) -> List<List<Bool>> {
  proved require table.is_valid() and table.is_listed_by(order)
  claim terminates
  claim never panics except ["deep recursion"]
  claim result.size == table.parts.size and every row in result { row.size == table.columns }
  claim table.is_rounded_by(result) and table.leaves_fewest_out(result)
  claim every at in 0..order.size { table.is_up_if_it_can(result, order, at) }

  var grid = first_rounding(table, order)
  grid.avoid(table)
  for done, cell in order {
    // The grid is always a whole rounding, and the cells that are done never change again.
    invariant grid.fits(table) and table.is_rounded_by(grid.is_up)

    // No path through the open cells changes how many rows are left out.
    invariant table.leaves_fewest_out(grid.is_up) and grid.has_settled(table, order, done)

    spec before = grid
    grid.settle(cell, proof_only(table))
    proof grid.settles_one_more(before, table, order, done)
  }

  take grid.is_up
}
