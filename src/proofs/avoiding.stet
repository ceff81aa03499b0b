// Why no rounding leaves fewer rows out, once a search from the spare column finds no stand-in.
//
// No cell on the edge of what that search reached can be flipped to help. Any other rounding leaves
// one more row out for each cell of the edge in which it differs.
part of rounding

// The cells that aren't 0 are open, except for the spares that aren't avoided.
spec fn Grid.is_open_to_avoid(self, table: Table) -> Bool {
  @fits(table) and every row in 0..@rows() {
    every column in 0..@columns() {
      mark(@is_open, row, column) == one_if(
        table.part(row, column) > 0 and (column < table.spare_column() or table.avoids(row))
      )
    }
  }
}

spec fn Grid.is_stand_in(self, table: Table, steps: [Step?], row: Int) -> Bool {
  not table.avoids(row)
    and distance_to(steps, row) >= 0
    and mark(@is_up, row, table.spare_column()) < min(1, table.part(row, table.spare_column()))
}

spec fn Table.stand_ins_left(self, is_up: [List<Bool>]) -> Int {
  claim result >= 0

  range_list(0, @parts.size)
    .sum(row => one_if(not @avoids(row) and mark(is_up, row, @spare_column()) == 0))
}

proof fn Grid.uses_a_stand_in(self, before: Grid, table: Table, cell: Cell) {
  require @is_open_to_avoid(table), @has_raised(before, cell)
  require cell.row < @rows(), cell.column == table.spare_column(), not table.avoids(cell.row)
  require mark(before.is_up, cell.row, cell.column) == 0
  claim table.stand_ins_left(@is_up) < table.stand_ins_left(before.is_up)

  sum_differs_at(
    range_list(0, table.parts.size),
    cell.row,
    row => one_if(not table.avoids(row) and mark(@is_up, row, table.spare_column()) == 0),
    row => one_if(not table.avoids(row) and mark(before.is_up, row, table.spare_column()) == 0),
  )
}

spec fn Table.is_column_reached(self, steps: [Step?], row: Int, column: Int) -> Bool {
  if column == @spare_column() {
    @avoids(row)
  } else {
    distance_to(steps, @parts.size + column) >= 0
  }
}

// It's 1 if only the cell's row was reached, -1 if only its column was, and otherwise 0.
spec fn Table.outwardness(self, steps: [Step?], row: Int, column: Int) -> Int {
  one_if(distance_to(steps, row) >= 0) - one_if(@is_column_reached(steps, row, column))
}

// A path can't leave through any cell on the edge.
spec fn Table.is_blocked(self, is_up: [List<Bool>], steps: [Step?]) -> Bool {
  every row in 0..@parts.size {
    every column in 0..@columns {
      @outwardness(steps, row, column) == 0
        or @part(row, column) == 0
        or mark(is_up, row, column) == one_if(@outwardness(steps, row, column) > 0)
    }
  }
}

proof fn Grid.ends_blocked(self, table: Table, steps: [Step?]) {
  require @is_open_to_avoid(table), steps.size == @crossings.size, @is_closed(steps)
  require distance_to(steps, @rows() + table.spare_column()) >= 0
  require every row in 0..@rows() { not @is_stand_in(table, steps, row) }
  claim table.is_blocked(@is_up, steps)
}

// Adding up a table whose terms are never negative.
proof fn each_cell_is_zero(rows: Int, columns: Int, term: fn(Int, Int) -> Int, total: Int) {
  require every r in 0..rows {
    every c in 0..columns { term(r, c) >= 0 }
  }

  require total == range_list(0, rows).sum(r => range_list(0, columns).sum(c => term(r, c)))
  claim total >= 0
  claim (total == 0) == every r in 0..rows {
    every c in 0..columns { term(r, c) == 0 }
  }

  prove every r in 0..rows { range_list(0, columns).sum(c => term(r, c)) >= 0 }

  if total == 0 {
    each_term_is_zero(rows, r => range_list(0, columns).sum(c => term(r, c)))
  } else if every r in 0..rows {
    every c in 0..columns { term(r, c) == 0 }
  } {
    prove every r in 0..rows { range_list(0, columns).sum(c => term(r, c)) == 0 }
  }
}

// What a change from one rounding to another adds to a cell, if its column was reached.
spec fn Table.gain(
  self,
  from: [List<Bool>],
  to: [List<Bool>],
  steps: [Step?],
  row: Int,
  column: Int,
) -> Int {
  if @is_column_reached(steps, row, column) {
    mark(to, row, column) - mark(from, row, column)
  } else {
    0
  }
}

// Each column keeps its total, so the only gain is in the avoided spares.
proof fn Table.gains_leave_rows_out(self, from: [List<Bool>], to: [List<Bool>], steps: [Step?]) {
  require @is_rounded_by(from), @is_rounded_by(to)
  claim range_list(0, @parts.size)
      .sum(r => range_list(0, @columns).sum(c => @gain(from, to, steps, r, c)))
    == @left_out_count(to) - @left_out_count(from)

  (rows, spare) = (range_list(0, @parts.size), @spare_column())
  prove every c in 0..spare { rows.sum(r => @gain(from, to, steps, r, c)) == 0 } by {
    prove in_column(to, @parts.size, c) == in_column(from, @parts.size, c)
    weight = one_if(distance_to(steps, @parts.size + c) >= 0)
    lemmas.sum_of_weighted_difference(
      rows,
      weight,
      r => mark(to, r, c),
      weight,
      r => mark(from, r, c),
      r => @gain(from, to, steps, r, c),
    )
  }

  prove rows.sum(r => @gain(from, to, steps, r, spare))
    == @left_out_count(to) - @left_out_count(from)
  prove range_list(0, spare).sum(c => rows.sum(r => @gain(from, to, steps, r, c))) == 0
  sum_by_rows_or_columns(
    rows,
    range_list(0, @columns),
    (r, c) => @gain(from, to, steps, r, c),
    r => range_list(0, @columns).sum(c => @gain(from, to, steps, r, c)),
    c => rows.sum(r => @gain(from, to, steps, r, c)),
  )
}

// If the first rounding is blocked, it's 1 for a cell on the edge in which they differ.
spec fn Table.breach(
  self,
  from: [List<Bool>],
  to: [List<Bool>],
  steps: [Step?],
  row: Int,
  column: Int,
) -> Int {
  @gain(from, to, steps, row, column)
    - if distance_to(steps, row) >= 0 { mark(to, row, column) - mark(from, row, column) } else { 0 }
}

proof fn Table.breaches_leave_rows_out(self, from: [List<Bool>], to: [List<Bool>], steps: [Step?]) {
  require @is_rounded_by(from), @is_rounded_by(to), @is_blocked(from, steps)
  claim @left_out_count(from) <= @left_out_count(to)
  claim (@left_out_count(from) == @left_out_count(to)) == every r in 0..@parts.size {
    every c in 0..@columns {
      @outwardness(steps, r, c) == 0 or mark(to, r, c) == mark(from, r, c)
    }
  }

  columns = range_list(0, @columns)
  prove every r in 0..@parts.size {
    columns.sum(c => @breach(from, to, steps, r, c))
      == columns.sum(c => @gain(from, to, steps, r, c))
  } by {
    prove in_row(to, @columns, r) == in_row(from, @columns, r)
    weight = one_if(distance_to(steps, r) >= 0)
    lemmas.sum_of_weighted_difference(
      columns,
      weight,
      c => mark(to, r, c),
      weight,
      c => mark(from, r, c),
      c => @gain(from, to, steps, r, c) - @breach(from, to, steps, r, c),
    )
    lemmas.sum_of_weighted_difference(
      columns,
      1,
      c => @gain(from, to, steps, r, c),
      1,
      c => @breach(from, to, steps, r, c),
      c => @gain(from, to, steps, r, c) - @breach(from, to, steps, r, c),
    )
  }

  prove every r in 0..@parts.size {
    every c in 0..@columns {
      @breach(from, to, steps, r, c)
        == one_if(@outwardness(steps, r, c) != 0 and mark(to, r, c) != mark(from, r, c))
    }
  }

  @gains_leave_rows_out(from, to, steps)
  each_cell_is_zero(
    @parts.size,
    @columns,
    (r, c) => @breach(from, to, steps, r, c),
    @left_out_count(to) - @left_out_count(from),
  )
}

proof fn Grid.keeps_fewest_out(self, table: Table, steps: [Step?]) {
  require @fits(table), table.is_rounded_by(@is_up), table.is_blocked(@is_up, steps)
  require every row in 0..@rows() {
    every column in 0..@columns() {
      mark(@is_open, row, column)
        == one_if(table.part(row, column) > 0 and table.outwardness(steps, row, column) == 0)
    }
  }

  claim every rival: Rival {
    if table.is_rounded_by(rival.is_up) {
      table.left_out_count(@is_up) <= table.left_out_count(rival.is_up)
        and @is_kept_by(rival.is_up)
          == (table.left_out_count(rival.is_up) == table.left_out_count(@is_up))
    }
  } by {
    table.breaches_leave_rows_out(@is_up, rival.is_up, steps)
  }
}
