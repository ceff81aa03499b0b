// Bookings keep the three rules just when they come from a rounding of the table of leftovers.
part of booking

spec fn rounded_down(outcome: Outcome, slot: Amount, charity: Int, skill: Int) -> Int {
  share(outcome, slot, charity, skill) / one_slot(outcome, slot)
}

spec fn leftovers_of_charity(outcome: Outcome, slot: Amount, charity: Int) -> Int {
  range_list(0, outcome.prices.size).sum(skill => leftover(outcome, slot, charity, skill))
}

// What the number lacks of a multiple of `whole`.
spec fn shortfall(number: Int, whole: Int) -> Int {
  if whole > 0 { (whole - number % whole) % whole } else { 0 }
}

spec fn leftover_or_spare(outcome: Outcome, slot: Amount, charity: Int, column: Int) -> Int {
  if column < outcome.prices.size {
    leftover(outcome, slot, charity, column)
  } else {
    shortfall(leftovers_of_charity(outcome, slot, charity), one_slot(outcome, slot))
  }
}

spec fn is_table_of(outcome: Outcome, slot: Amount, table: Table) -> Bool {
  table.whole.value() == one_slot(outcome, slot)
    and table.parts.size == outcome.hours.size
    and table.columns == outcome.prices.size + 1
    and every row in 0..table.parts.size {
      every column in 0..table.columns {
        table.part(row, column) == leftover_or_spare(outcome, slot, row, column)
      }
    }
}

spec fn is_before(table: Table, cell: Cell, other: Cell) -> Bool {
  (is_spare, is_other_spare) = (cell.column + 1 == table.columns, other.column + 1 == table.columns)
  larger = table.part(cell.row, cell.column) - table.part(other.row, other.column)
  if is_spare != is_other_spare { return is_other_spare }
  if larger != 0 { return larger > 0 }
  cell.row < other.row or (cell.row == other.row and cell.column < other.column)
}

spec fn is_in_order(table: Table, order: [Cell]) -> Bool {
  every at in 0..order.size {
    every earlier in 0..at { not is_before(table, order[at], order[earlier]) }
  }
}

spec fn is_listed_up_to(table: Table, cells: [Cell], row: Int, column: Int) -> Bool {
  (every cell in cells {
    table.has_cell(cell)
      and table.part(cell.row, cell.column) > 0
      and (cell.row < row or (cell.row == row and cell.column < column))
  })
    and (every at in 0..cells.size {
      every earlier in 0..at { cells[earlier] != cells[at] }
    })
    and every r in 0..table.parts.size {
      every c in 0..table.columns {
        if table.part(r, c) > 0 and (r < row or (r == row and c < column)) { lists(cells, r, c) }
      }
    }
}

proof fn is_still_listed(table: Table, before: [Cell], after: [Cell]) {
  require table.is_listed_by(before), is_permutation(after, before)
  claim table.is_listed_by(after)
}

// The bookings are the shares, rounded up just where they're marked.
spec fn Bookings.is_marked_by(self, outcome: Outcome, is_up: [List<Bool>]) -> Bool {
  every charity in 0..outcome.hours.size {
    every skill in 0..outcome.prices.size {
      @count(charity, skill)
        == rounded_down(outcome, @slot, charity, skill) + mark(is_up, charity, skill)
    }
  }
}

proof fn is_multiple(number: Int, times: Int, whole: Int) {
  require whole > 0, number == times * whole
  claim number % whole == 0
}

proof fn sum_of_multiples(count: Int, whole: Int, term: fn(Int) -> Int) {
  require whole > 0, every at in 0..count { term(at) % whole == 0 }
  claim range_list(0, count).sum(term) % whole == 0

  sum_scaled(range_list(0, count), whole, at => term(at) / whole, term)
}

proof fn shortfall_completes(number: Int, whole: Int) {
  require whole > 0, number >= 0
  claim 0 <= shortfall(number, whole) < whole and (number + shortfall(number, whole)) % whole == 0
}

proof fn row_has_spare(outcome: Outcome, slot: Amount, table: Table, charity: Int) {
  require is_table_of(outcome, slot, table), 0 <= charity < outcome.hours.size
  claim table.row_total(charity)
    == leftovers_of_charity(outcome, slot, charity) + table.part(charity, outcome.prices.size)
  claim table.row_total(charity) % table.whole.value() == 0
  claim table.part(charity, outcome.prices.size) < table.whole.value()

  sum_same(
    range_list(0, outcome.prices.size),
    skill => table.part(charity, skill),
    skill => leftover(outcome, slot, charity, skill),
  )
  shortfall_completes(leftovers_of_charity(outcome, slot, charity), table.whole.value())
}

spec fn downs_of_skill(outcome: Outcome, slot: Amount, skill: Int) -> Int {
  range_list(0, outcome.hours.size).sum(charity => rounded_down(outcome, slot, charity, skill))
}

spec fn downs_of_charity(outcome: Outcome, slot: Amount, charity: Int) -> Int {
  range_list(0, outcome.prices.size).sum(skill => rounded_down(outcome, slot, charity, skill))
}

proof fn skill_splits(outcome: Outcome, slot: Amount, table: Table, skill: Int) {
  require is_table_of(outcome, slot, table), 0 <= skill < outcome.prices.size
  claim table.column_total(skill)
    == shares_of_skill(outcome, slot, skill)
      - one_slot(outcome, slot) * downs_of_skill(outcome, slot, skill)

  lemmas.sum_of_weighted_difference(
    range_list(0, outcome.hours.size),
    1,
    charity => share(outcome, slot, charity, skill),
    one_slot(outcome, slot),
    charity => rounded_down(outcome, slot, charity, skill),
    charity => table.part(charity, skill),
  )
}

proof fn charity_splits(outcome: Outcome, slot: Amount, charity: Int) {
  claim leftovers_of_charity(outcome, slot, charity)
    == shares_of_charity(outcome, slot, charity)
      - one_slot(outcome, slot) * downs_of_charity(outcome, slot, charity)

  lemmas.sum_of_weighted_difference(
    range_list(0, outcome.prices.size),
    1,
    skill => share(outcome, slot, charity, skill),
    one_slot(outcome, slot),
    skill => rounded_down(outcome, slot, charity, skill),
    skill => leftover(outcome, slot, charity, skill),
  )
}

proof fn difference_of_multiples(a: Int, b: Int, whole: Int) {
  require whole > 0, a % whole == 0, b % whole == 0
  claim (a - b) % whole == 0
}

// The rows add up to what the skills' columns and the spares' column do.
proof fn rows_match_columns(table: Table, skills: Int) {
  require skills >= 0, table.columns == skills + 1
  claim range_list(0, table.parts.size).sum(row => table.row_total(row))
    == range_list(0, skills).sum(column => table.column_total(column)) + table.column_total(skills)

  sum_by_rows_or_columns(
    range_list(0, table.parts.size),
    range_list(0, table.columns),
    (row, column) => table.part(row, column),
    row => table.row_total(row),
    column => table.column_total(column),
  )
}

proof fn table_is_valid(outcome: Outcome, slot: Amount, table: Table) {
  require is_table_of(outcome, slot, table), has_whole_slots(outcome, slot)
  claim table.is_valid()

  (charities, skills, whole) = (outcome.hours.size, outcome.prices.size, table.whole.value())
  prove every charity in 0..charities {
    table.row_total(charity) % whole == 0 and table.part(charity, skills) < whole
  } by {
    row_has_spare(outcome, slot, table, charity)
  }

  prove every skill in 0..skills { table.column_total(skill) % whole == 0 } by {
    skill_splits(outcome, slot, table, skill)
    is_multiple(
      whole * downs_of_skill(outcome, slot, skill),
      downs_of_skill(outcome, slot, skill),
      whole,
    )
    difference_of_multiples(
      shares_of_skill(outcome, slot, skill),
      whole * downs_of_skill(outcome, slot, skill),
      whole,
    )
  }

  rows_match_columns(table, skills)
  sum_of_multiples(charities, whole, row => table.row_total(row))
  sum_of_multiples(skills, whole, column => table.column_total(column))
  difference_of_multiples(
    range_list(0, charities).sum(row => table.row_total(row)),
    range_list(0, skills).sum(column => table.column_total(column)),
    whole,
  )
}

proof fn rounds_down_or_up(count: Int, above: Int, below: Int) {
  require below > 0, above >= 0
  claim is_rounded(count, above, below) == (0 <= count - above / below <= min(1, above % below))
}

// With the spare, a charity's row adds up to `all` slots.
proof fn spare_rounds_total(count: Int, above: Int, spare: Int, all: Int, below: Int) {
  require 0 <= spare < below, above + spare == all * below
  claim is_rounded(count, above, below) == (0 <= all - count <= min(1, spare))
}

// The total of a charity's shares, rounded up.
spec fn most_for(outcome: Outcome, slot: Amount, table: Table, charity: Int) -> Int {
  downs_of_charity(outcome, slot, charity) + table.row_total(charity) / table.whole.value()
}

// Compares the third rule with the total of a row.
proof fn Bookings.row_matches(
  self,
  outcome: Outcome,
  table: Table,
  is_up: [List<Bool>],
  charity: Int,
) {
  require is_table_of(outcome, @slot, table), @is_marked_by(outcome, is_up)
  require 0 <= charity < outcome.hours.size
  claim is_rounded(
    @of_charity(outcome, charity),
    shares_of_charity(outcome, @slot, charity),
    table.whole.value(),
  )
    == (0
      <= most_for(outcome, @slot, table, charity) - @of_charity(outcome, charity)
      <= min(1, table.part(charity, outcome.prices.size)))
  claim (in_row(is_up, table.columns, charity) * table.whole.value() == table.row_total(charity))
    == (mark(is_up, charity, outcome.prices.size)
      == most_for(outcome, @slot, table, charity) - @of_charity(outcome, charity))

  skills = outcome.prices.size
  row_has_spare(outcome, @slot, table, charity)
  charity_splits(outcome, @slot, charity)
  prove @of_charity(outcome, charity)
    == downs_of_charity(outcome, @slot, charity) + in_row(is_up, skills, charity)
  prove in_row(is_up, table.columns, charity)
    == in_row(is_up, skills, charity) + mark(is_up, charity, skills)
  spare_rounds_total(
    @of_charity(outcome, charity),
    shares_of_charity(outcome, @slot, charity),
    table.part(charity, skills),
    most_for(outcome, @slot, table, charity),
    table.whole.value(),
  )
}

// Compares the second rule with the total of a column.
proof fn Bookings.column_matches(
  self,
  outcome: Outcome,
  table: Table,
  is_up: [List<Bool>],
  skill: Int,
) {
  require is_table_of(outcome, @slot, table), @is_marked_by(outcome, is_up)
  require 0 <= skill < outcome.prices.size
  claim (@of_skill(outcome, skill) * table.whole.value() == shares_of_skill(outcome, @slot, skill))
    == (in_column(is_up, table.parts.size, skill) * table.whole.value()
      == table.column_total(skill))

  skill_splits(outcome, @slot, table, skill)
  prove @of_skill(outcome, skill)
    == downs_of_skill(outcome, @slot, skill) + in_column(is_up, table.parts.size, skill)
}

proof fn Bookings.follows_rounding(self, outcome: Outcome, table: Table, is_up: [List<Bool>]) {
  require is_table_of(outcome, @slot, table),
    @is_marked_by(outcome, is_up),
    table.is_rounded_by(is_up)
  claim @keeps_rules(outcome)

  (charities, skills, whole) = (outcome.hours.size, outcome.prices.size, one_slot(outcome, @slot))
  prove every charity in 0..charities {
    every skill in 0..skills {
      is_rounded(@count(charity, skill), share(outcome, @slot, charity, skill), whole)
    }
  } by {
    rounds_down_or_up(@count(charity, skill), share(outcome, @slot, charity, skill), whole)
  }

  prove every skill in 0..skills {
    @of_skill(outcome, skill) * whole == shares_of_skill(outcome, @slot, skill)
  } by {
    @column_matches(outcome, table, is_up, skill)
  }

  prove every charity in 0..charities {
    is_rounded(@of_charity(outcome, charity), shares_of_charity(outcome, @slot, charity), whole)
  } by {
    @row_matches(outcome, table, is_up, charity)
  }
}

// The rounding that these bookings would come from.
spec fn Bookings.as_rival(self, outcome: Outcome, table: Table) -> Rival {
  opaque

  claim every charity in 0..outcome.hours.size {
    every column in 0..outcome.prices.size + 1 {
      (mark(result.is_up, charity, column) == 1) == @is_up_at(outcome, table, charity, column)
    }
  }

  Rival {
    is_up: range_list(0, outcome.hours.size).map(
      charity => range_list(0, outcome.prices.size + 1)
        .map(column => @is_up_at(outcome, table, charity, column))
    ),
  }
}

spec fn Bookings.is_up_at(self, outcome: Outcome, table: Table, charity: Int, column: Int) -> Bool {
  if column < outcome.prices.size {
    @count(charity, column) > rounded_down(outcome, @slot, charity, column)
  } else {
    @of_charity(outcome, charity) < most_for(outcome, @slot, table, charity)
  }
}

// If all the other lines keep their totals, so does the spares' column.
proof fn last_column_follows(table: Table, is_up: [List<Bool>], skills: Int) {
  require skills >= 0, table.columns == skills + 1
  require every row in 0..table.parts.size {
    in_row(is_up, table.columns, row) * table.whole.value() == table.row_total(row)
  }

  require every column in 0..skills {
    in_column(is_up, table.parts.size, column) * table.whole.value() == table.column_total(column)
  }

  claim in_column(is_up, table.parts.size, skills) * table.whole.value()
    == table.column_total(skills)

  (rows, whole) = (table.parts.size, table.whole.value())
  rows_match_columns(table, skills)
  sum_by_rows_or_columns(
    range_list(0, rows),
    range_list(0, table.columns),
    (row, column) => mark(is_up, row, column),
    row => in_row(is_up, table.columns, row),
    column => in_column(is_up, rows, column),
  )
  sum_scaled(
    range_list(0, rows),
    whole,
    row => in_row(is_up, table.columns, row),
    row => table.row_total(row),
  )
  sum_scaled(
    range_list(0, skills),
    whole,
    column => in_column(is_up, rows, column),
    column => table.column_total(column),
  )
  prove range_list(0, rows).sum(row => in_row(is_up, table.columns, row))
    == range_list(0, skills).sum(column => in_column(is_up, rows, column))
      + in_column(is_up, rows, skills)
}

proof fn Bookings.comes_from_rounding(self, outcome: Outcome, table: Table) {
  require is_table_of(outcome, @slot, table), @keeps_rules(outcome)
  claim @is_marked_by(outcome, @as_rival(outcome, table).is_up)
  claim table.is_rounded_by(@as_rival(outcome, table).is_up)

  (charities, skills, whole) = (outcome.hours.size, outcome.prices.size, table.whole.value())
  is_up = @as_rival(outcome, table).is_up
  prove every charity in 0..charities {
    every skill in 0..skills {
      @count(charity, skill)
          == rounded_down(outcome, @slot, charity, skill) + mark(is_up, charity, skill)
        and mark(is_up, charity, skill) <= table.part(charity, skill)
    }
  } by {
    rounds_down_or_up(@count(charity, skill), share(outcome, @slot, charity, skill), whole)
  }

  prove every charity in 0..charities {
    in_row(is_up, table.columns, charity) * whole == table.row_total(charity)
      and mark(is_up, charity, skills) <= table.part(charity, skills)
  } by {
    @row_matches(outcome, table, is_up, charity)
  }

  prove every skill in 0..skills {
    in_column(is_up, charities, skill) * whole == table.column_total(skill)
  } by {
    @column_matches(outcome, table, is_up, skill)
  }

  last_column_follows(table, is_up, skills)
}

proof fn Bookings.follows_order(
  self,
  outcome: Outcome,
  table: Table,
  order: [Cell],
  is_up: [List<Bool>],
  is_for_everyone: Bool,
) {
  require is_table_of(outcome, @slot, table), @is_marked_by(outcome, is_up)
  require table.is_rounded_by(is_up), avoids_small(outcome, @slot, table, is_for_everyone)
  require table.is_listed_by(order), is_in_order(table, order)
  require every at in 0..order.size { table.is_up_if_it_can(is_up, order, at) }
  claim @is_preferred(outcome, is_for_everyone)

  prove every other: Bookings {
    every charity in 0..outcome.hours.size {
      every skill in 0..outcome.prices.size {
        if other.slot == @slot
            and other.keeps_rules(outcome)
            and (not is_for_everyone or other.left_out_count(outcome) <= @left_out_count(outcome))
            and @agrees_before(other, outcome, charity, skill) {
          other.count(charity, skill) <= @count(charity, skill)
        }
      }
    }
  } by {
    other.comes_from_rounding(outcome, table)
    rival = other.as_rival(outcome, table)
    @counts_left_out_alike(outcome, table, is_up, is_for_everyone)
    other.counts_left_out_alike(outcome, table, rival.is_up, is_for_everyone)
    if order.find_where(cell => cell.row == charity and cell.column == skill) is some(at) {
      prove every earlier in 0..at { is_before(table, order[earlier], order[at]) }
      prove rounding.agree(rival.is_up, is_up, order, at)
      prove table.is_up_if_it_can(is_up, order, at)
      prove mark(rival.is_up, charity, skill) <= mark(is_up, charity, skill)
    } else {
      prove table.part(charity, skill) == 0
    }
  }
}

proof fn shares_are_given_out(outcome: Outcome, slot: Amount, skill: Int) {
  claim shares_of_skill(outcome, slot, skill) == given_out(outcome, skill) * slot.below()

  sum_scaled(
    range_list(0, outcome.hours.size),
    slot.below(),
    charity => received(outcome, charity, skill),
    charity => share(outcome, slot, charity, skill),
  )
}

// Counting a skill's slots from its shares or from the hours on offer comes to the same.
proof fn counts_alike(market: Market, outcome: Outcome, slot: Amount, skill: Int, count: Int) {
  require clearing.clears(market, outcome), 0 <= skill < market.skills.size
  claim (count * one_slot(outcome, slot) == shares_of_skill(outcome, slot, skill))
    == if is_wanted(market, skill) {
      market.skills[skill].hours.is_ratio(count * slot.above(), slot.below())
    } else {
      count == 0
    }

  shares_are_given_out(outcome, slot, skill)
  if is_wanted(market, skill) {
    hours = market.skills[skill].hours
    (given, denominator) = (given_out(outcome, skill), outcome.denominator.value())
    if count * one_slot(outcome, slot) == given * slot.below() {
      hours.restate(given, denominator, count * slot.above(), slot.below())
    }
  }
}

pub proof fn shares_are_whole_slots(market: Market, outcome: Outcome, slot: Amount) {
  require clearing.clears(market, outcome)
  require every skill in 0..market.skills.size { not is_uneven(market, slot, skill) }
  claim has_whole_slots(outcome, slot)

  prove every skill in 0..market.skills.size {
    shares_of_skill(outcome, slot, skill) % one_slot(outcome, slot) == 0
  } by {
    hours = market.skills[skill].hours
    count = if is_wanted(market, skill) {
      hours.above() * slot.below() / (hours.below() * slot.above())
    } else {
      0
    }

    counts_alike(market, outcome, slot, skill, count)
  }
}

pub proof fn Bookings.leaves_no_hour(self, market: Market, outcome: Outcome) {
  require clearing.clears(market, outcome), @keeps_rules(outcome)
  claim @books_every_hour(market, outcome)

  prove every at, skill in market.skills {
    if is_wanted(market, at) {
      skill.hours.is_ratio(@of_skill(outcome, at) * @slot.above(), @slot.below())
    } else {
      @of_skill(outcome, at) == 0
    }
  } by {
    counts_alike(market, outcome, @slot, at, @of_skill(outcome, at))
  }
}
