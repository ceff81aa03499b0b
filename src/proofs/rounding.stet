// Why a path is found whenever one is needed.
//
// If a search stops short, then no cell on the edge of what it reached could be flipped to help. As
// a table's rows and columns add up to the same total, no other rounding does better there.
part of rounding

spec fn one_if(condition: Bool) -> Int {
  if condition { 1 } else { 0 }
}

spec fn Grid.rows(self) -> Int { @is_up.size }
spec fn Grid.columns(self) -> Int { @crossings.size - @is_up.size }

// One of the lines is a row, and the other is a column.
spec fn cross(rows: Int, lines: Int, a: Int, b: Int) -> Bool {
  0 <= min(a, b) < rows <= max(a, b) < lines
}

spec fn meets(crossings: [List<Size>], line: Int, other: Int) -> Bool {
  0 <= line < crossings.size and any listed in crossings[line] { listed == other }
}

spec fn are_crossings(crossings: [List<Size>], is_open: [List<Bool>]) -> Bool {
  rows = is_open.size
  (every line, others in crossings {
    every other in others { cross(rows, crossings.size, line, other) }
  })
    and every row in 0..rows {
      every column in 0..crossings.size - rows {
        if mark(is_open, row, column) == 1 {
          meets(crossings, row, rows + column) and meets(crossings, rows + column, row)
        }
      }
    }
}

spec fn Grid.is_step(self, from: Int, to: Int) -> Bool {
  (row, column) = (min(from, to), max(from, to) - @rows())
  cross(@rows(), @crossings.size, from, to)
    and mark(@is_open, row, column) == 1
    and mark(@is_up, row, column) == one_if(from > to)
}

// It's -1 for a line that wasn't reached.
spec fn distance_to(steps: [Step?], line: Int) -> Int {
  if 0 <= line < steps.size and steps[line] is some(step) { step.distance } else { -1 }
}

spec fn unreached(steps: [Step?]) -> Int { steps.count(step => step is none) }

// No path is longer than the number of lines that were reached.
spec fn is_near(steps: [Step?]) -> Bool {
  every line in 0..steps.size { distance_to(steps, line) + unreached(steps) < steps.size }
}

spec fn Grid.are_paths(self, steps: [Step?], start: Int) -> Bool {
  steps.size == @crossings.size and distance_to(steps, start) == 0 and every line, found in steps {
    if found is some(step) and line != start {
      @is_step(step.previous, line) and distance_to(steps, step.previous) == step.distance - 1 >= 0
    }
  }
}

spec fn Grid.is_searched(self, steps: [Step?], from: Int) -> Bool {
  distance_to(steps, from) < 0 or every to in 0..steps.size {
    if @is_step(from, to) { distance_to(steps, to) >= 0 }
  }
}

// No path leads out of the lines that were reached.
spec fn Grid.is_closed(self, steps: [Step?]) -> Bool {
  every from in 0..steps.size { @is_searched(steps, from) }
}

// These marks are the same as the grid's in every cell that's closed.
spec fn Grid.is_kept_by(self, is_up: [List<Bool>]) -> Bool {
  every row in 0..@rows() {
    every column in 0..@columns() {
      mark(@is_open, row, column) == 1 or mark(is_up, row, column) == mark(@is_up, row, column)
    }
  }
}

// Only open cells have changed, and only the lines at the path's ends have other totals.
spec fn Grid.is_flip_of(self, before: Grid, start: Int, end: Int) -> Bool {
  (rows, columns) = (before.rows(), before.columns())
  identical(@is_open, before.is_open)
    and identical(@crossings, before.crossings)
    and before.is_kept_by(@is_up)
    and (every row in 0..rows {
      in_row(@is_up, columns, row) - in_row(before.is_up, columns, row)
        == one_if(row == start) - one_if(row == end)
    })
    and every column in 0..columns {
      in_column(@is_up, rows, column) - in_column(before.is_up, rows, column)
        == one_if(rows + column == end) - one_if(rows + column == start)
    }
}

spec fn Grid.is_same_within(self, before: Grid, steps: [Step?], distance: Int) -> Bool {
  every row in 0..before.rows() {
    every column in 0..before.columns() {
      distance_to(steps, row) > distance
        or distance_to(steps, before.rows() + column) > distance
        or mark(@is_up, row, column) == mark(before.is_up, row, column)
    }
  }
}

// The grid has the table's shape, and no 0 is open.
spec fn Grid.fits(self, table: Table) -> Bool {
  @rows() == table.parts.size and @columns() == table.columns and every row in 0..@rows() {
    every column in 0..@columns() { mark(@is_open, row, column) <= table.part(row, column) }
  }
}

spec fn Grid.is_open_for(self, table: Table) -> Bool {
  @fits(table) and every row in 0..@rows() {
    every column in 0..@columns() {
      if table.part(row, column) > 0 { mark(@is_open, row, column) == 1 }
    }
  }
}

// No line has too many cells rounded up, and `lacking` has what each column still needs.
spec fn Grid.is_filling(self, table: Table, lacking: [Size]) -> Bool {
  (rows, columns, whole) = (table.parts.size, table.columns, table.whole.value())
  @is_open_for(table)
    and lacking.size == columns
    and (every row in 0..rows {
      every column in 0..columns { mark(@is_up, row, column) <= mark(@is_open, row, column) }
    })
    and (every row in 0..rows { in_row(@is_up, columns, row) * whole <= table.row_total(row) })
    and every column in 0..columns {
      (in_column(@is_up, rows, column) + lacking[column]) * whole == table.column_total(column)
    }
}

// The rows before this one are full, it has `count` cells rounded up, and the later ones have none.
spec fn Grid.is_filled_to(self, table: Table, current: Int, count: Int) -> Bool {
  every row in 0..table.parts.size {
    if row < current {
      in_row(@is_up, table.columns, row) * table.whole.value() == table.row_total(row)
    } else {
      in_row(@is_up, table.columns, row) == if row == current { count } else { 0 }
    }
  }
}

spec fn Grid.has_closed(self, before: Grid, cell: Cell) -> Bool {
  @rows() == before.rows()
    and @columns() == before.columns()
    and before.is_kept_by(@is_up)
    and every row in 0..@rows() {
      every column in 0..@columns() {
        mark(@is_open, row, column)
          == if row == cell.row and column == cell.column {
            0
          } else {
            mark(before.is_open, row, column)
          }
      }
    }
}

// The cell has gone up, and no other that's closed has changed.
spec fn Grid.has_raised(self, before: Grid, cell: Cell) -> Bool {
  identical(@is_open, before.is_open)
    and identical(@crossings, before.crossings)
    and mark(@is_up, cell.row, cell.column) == 1
    and every row in 0..@rows() {
      every column in 0..@columns() {
        (row == cell.row and column == cell.column)
          or mark(@is_open, row, column) == 1
          or mark(@is_up, row, column) == mark(before.is_up, row, column)
      }
    }
}

// The closed cells rule out just the roundings that leave more rows out or made another choice.
spec fn Grid.has_settled(self, table: Table, order: [Cell], count: Int) -> Bool {
  (every rival: Rival {
    if table.is_rounded_by(rival.is_up) {
      @is_kept_by(rival.is_up)
        == (table.left_out_count(rival.is_up) <= table.left_out_count(@is_up)
          and agree(rival.is_up, @is_up, order, count))
    }
  }) and every at in 0..count { table.is_up_if_it_can(@is_up, order, at) }
}

proof fn one_mark_changes(
  before: [List<Bool>],
  after: [List<Bool>],
  rows: Int,
  columns: Int,
  row: Int,
  column: Int,
) {
  require 0 <= row < rows, 0 <= column < columns
  require every r in 0..rows {
    every c in 0..columns {
      (r == row and c == column) or mark(after, r, c) == mark(before, r, c)
    }
  }

  claim every r in 0..rows {
    in_row(after, columns, r) - in_row(before, columns, r)
      == if r == row { mark(after, row, column) - mark(before, row, column) } else { 0 }
  } by {
    sum_differs_at(range_list(0, columns), column, c => mark(after, r, c), c => mark(before, r, c))
  }

  claim every c in 0..columns {
    in_column(after, rows, c) - in_column(before, rows, c)
      == if c == column { mark(after, row, column) - mark(before, row, column) } else { 0 }
  } by {
    sum_differs_at(range_list(0, rows), row, r => mark(after, r, c), r => mark(before, r, c))
  }
}

proof fn each_term_is_zero(count: Int, term: fn(Int) -> Int) {
  require every at in 0..count { term(at) >= 0 }
  require range_list(0, count).sum(term) <= 0
  claim every at in 0..count { term(at) == 0 }
}

// Take some of a table's lines. Their rows can't gain if their columns don't, unless a cell gains
// in one of the rows alone, or loses in one of the columns alone.
proof fn nothing_gets_in(
  rows: Int,
  columns: Int,
  gain: fn(Int, Int) -> Int,
  row_gain: fn(Int) -> Int,
  column_gain: fn(Int) -> Int,
  has_line: fn(Int) -> Bool,
) {
  require every r in 0..rows {
    row_gain(r) == range_list(0, columns).sum(c => gain(r, c)) and row_gain(r) >= 0
  }

  require every c in 0..columns {
    column_gain(c) == range_list(0, rows).sum(r => gain(r, c))
      and (not has_line(rows + c) or column_gain(c) <= 0)
  }

  require every r in 0..rows {
    every c in 0..columns {
      has_line(r) == has_line(rows + c)
        or if has_line(r) { gain(r, c) <= 0 } else { gain(r, c) >= 0 }
    }
  }

  claim every r in 0..rows {
    if has_line(r) {
      row_gain(r) == 0
    } else {
      every c in 0..columns { not has_line(rows + c) or gain(r, c) == 0 }
    }
  }

  (all_rows, all_columns) = (range_list(0, rows), range_list(0, columns))
  prove every c in 0..columns {
    all_rows.sum(r => if has_line(rows + c) { gain(r, c) } else { 0 }) <= 0
  } by {
    cases has_line(rows + c)
  }

  sum_by_rows_or_columns(
    all_rows,
    all_columns,
    (r, c) => if has_line(rows + c) { gain(r, c) } else { 0 },
    r => all_columns.sum(c => if has_line(rows + c) { gain(r, c) } else { 0 }),
    c => all_rows.sum(r => if has_line(rows + c) { gain(r, c) } else { 0 }),
  )
  prove every r in 0..rows {
    all_columns.sum(c => if has_line(rows + c) { gain(r, c) } else { 0 })
      >= if has_line(r) { row_gain(r) } else { 0 }
  } by {
    cases has_line(r)
  }

  each_term_is_zero(rows, r => all_columns.sum(c => if has_line(rows + c) {
    gain(r, c)
  } else {
    0
  }))

  prove every r in 0..rows {
    if not has_line(r) {
      every c in 0..columns { not has_line(rows + c) or gain(r, c) == 0 }
    }
  } by {
    each_term_is_zero(columns, c => if has_line(rows + c) { gain(r, c) } else { 0 })
  }
}

// What rounding takes from a cell, times the whole.
spec fn Table.loss(self, is_up: [List<Bool>], row: Int, column: Int) -> Int {
  @part(row, column) - @whole.value() * mark(is_up, row, column)
}

spec fn Table.row_loss(self, is_up: [List<Bool>], row: Int) -> Int {
  range_list(0, @columns).sum(column => @loss(is_up, row, column))
}

spec fn Table.column_loss(self, is_up: [List<Bool>], column: Int) -> Int {
  range_list(0, @parts.size).sum(row => @loss(is_up, row, column))
}

proof fn Table.losses_add_up(self, is_up: [List<Bool>]) {
  claim every row in 0..@parts.size {
    @row_loss(is_up, row) == @row_total(row) - in_row(is_up, @columns, row) * @whole.value()
  } by {
    lemmas.sum_of_weighted_difference(
      range_list(0, @columns),
      1,
      column => @part(row, column),
      @whole.value(),
      column => mark(is_up, row, column),
      column => @loss(is_up, row, column),
    )
  }

  claim every column in 0..@columns {
    @column_loss(is_up, column)
      == @column_total(column) - in_column(is_up, @parts.size, column) * @whole.value()
  } by {
    lemmas.sum_of_weighted_difference(
      range_list(0, @parts.size),
      1,
      row => @part(row, column),
      @whole.value(),
      row => mark(is_up, row, column),
      row => @loss(is_up, row, column),
    )
  }
}

// The cells on the edge of a finished search.
proof fn Grid.edge_is_blocked(self, steps: [Step?]) {
  require steps.size == @crossings.size, @is_closed(steps)
  claim every row in 0..@rows() {
    every column in 0..@columns() {
      (distance_to(steps, row) >= 0) == (distance_to(steps, @rows() + column) >= 0)
        or mark(@is_open, row, column) == 0
        or mark(@is_up, row, column) == one_if(distance_to(steps, row) >= 0)
    }
  }
}

proof fn Grid.starts_filling(self, table: Table, lacking: [Size]) {
  require @is_open_for(table), lacking.size == table.columns
  require every column, count in lacking {
    count * table.whole.value() == table.column_total(column)
  }

  require every row in 0..@rows() {
    every column in 0..@columns() { mark(@is_up, row, column) == 0 }
  }

  claim @is_filling(table, lacking) and @is_filled_to(table, 0, 0)
}

// A search from a row that isn't full reaches a column that isn't.
proof fn Grid.finds_a_column(self, table: Table, lacking: [Size], steps: [Step?], row: Int) {
  require table.is_valid(), @is_filling(table, lacking)
  require steps.size == @crossings.size, @is_closed(steps)
  require 0 <= row < @rows(), distance_to(steps, row) >= 0
  require every column in 0..@columns() {
    lacking[column] == 0 or distance_to(steps, @rows() + column) < 0
  }

  claim in_row(@is_up, @columns(), row) * table.whole.value() == table.row_total(row)

  table.losses_add_up(@is_up)
  @edge_is_blocked(steps)
  nothing_gets_in(
    @rows(),
    @columns(),
    (r, c) => table.loss(@is_up, r, c),
    r => table.row_loss(@is_up, r),
    c => table.column_loss(@is_up, c),
    line => distance_to(steps, line) >= 0,
  )
}

proof fn Grid.columns_are_full(self, table: Table, lacking: [Size]) {
  require @is_filling(table, lacking), @is_filled_to(table, @rows(), 0)
  claim table.is_rounded_by(@is_up)

  table.losses_add_up(@is_up)
  sum_by_rows_or_columns(
    range_list(0, @rows()),
    range_list(0, @columns()),
    (row, column) => table.loss(@is_up, row, column),
    row => table.row_loss(@is_up, row),
    column => table.column_loss(@is_up, column),
  )
  each_term_is_zero(@columns(), column => table.column_loss(@is_up, column))
}

// If no path leads from a cell's column back to its row, then no rounding has it up.
proof fn Grid.stays_down(self, before: Grid, table: Table, steps: [Step?], cell: Cell) {
  require @fits(table), table.is_rounded_by(@is_up), table.has_cell(cell)
  require @has_closed(before, cell), mark(@is_up, cell.row, cell.column) == 0
  require steps.size == @crossings.size, @is_closed(steps)
  require distance_to(steps, @rows() + cell.column) >= 0, distance_to(steps, cell.row) < 0
  claim every rival: Rival {
    if table.is_rounded_by(rival.is_up) and before.is_kept_by(rival.is_up) {
      mark(rival.is_up, cell.row, cell.column) == 0
    }
  } by {
    @edge_is_blocked(steps)
    prove every r in 0..@rows() {
      in_row(rival.is_up, @columns(), r) == in_row(@is_up, @columns(), r)
    }

    prove every c in 0..@columns() {
      in_column(rival.is_up, @rows(), c) == in_column(@is_up, @rows(), c)
    }

    nothing_gets_in(
      @rows(),
      @columns(),
      (r, c) => mark(rival.is_up, r, c) - mark(@is_up, r, c),
      _ => 0,
      _ => 0,
      line => distance_to(steps, line) >= 0,
    )
  }
}

proof fn Grid.settles_one_more(self, before: Grid, table: Table, order: [Cell], done: Int) {
  require 0 <= done < order.size, table.is_listed_by(order)
  require before.fits(table), table.is_rounded_by(before.is_up), table.is_rounded_by(@is_up)
  require table.leaves_fewest_out(before.is_up)
  require before.has_settled(table, order, done), @has_closed(before, order[done])
  require every rival: Rival {
    if table.is_rounded_by(rival.is_up) and before.is_kept_by(rival.is_up) {
      mark(rival.is_up, order[done].row, order[done].column)
        <= mark(@is_up, order[done].row, order[done].column)
    }
  }

  claim table.leaves_fewest_out(@is_up) and @has_settled(table, order, done + 1)

  prove table.left_out_count(@is_up) == table.left_out_count(before.is_up)
  prove agree(@is_up, before.is_up, order, done)
  prove every at in 0..done { table.is_up_if_it_can(@is_up, order, at) }

  prove every rival: Rival {
    @is_kept_by(rival.is_up)
      == (before.is_kept_by(rival.is_up)
        and mark(rival.is_up, order[done].row, order[done].column)
          == mark(@is_up, order[done].row, order[done].column))
  }
}
