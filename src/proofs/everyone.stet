// The charities that are left out are those whose avoided spare is rounded up.
part of booking

spec fn avoids_small(outcome: Outcome, slot: Amount, table: Table, is_for_everyone: Bool) -> Bool {
  every charity in 0..outcome.hours.size {
    table.avoids(charity)
      == (is_for_everyone and shares_of_charity(outcome, slot, charity) < one_slot(outcome, slot))
  }
}

// How many charities have no share at all. A market that clears has none.
spec fn shareless(outcome: Outcome, slot: Amount) -> Int {
  range_list(0, outcome.hours.size)
    .sum(charity => if shares_of_charity(outcome, slot, charity) == 0 { 1 } else { 0 })
}

// With the spare, the shares add up to `most` slots.
proof fn small_rounds_up_to_one(shares: Int, spare: Int, most: Int, whole: Int) {
  require shares >= 0, 0 <= spare < whole, shares + spare == most * whole
  claim if shares == 0 {
    most == 0 and spare == 0
  } else if shares < whole {
    most == 1
  } else {
    most > min(1, spare)
  }
}

proof fn Bookings.spare_leaves_out(
  self,
  outcome: Outcome,
  table: Table,
  is_up: [List<Bool>],
  charity: Int,
) {
  require is_table_of(outcome, @slot, table), @is_marked_by(outcome, is_up)
  require table.is_rounded_by(is_up), 0 <= charity < outcome.hours.size

  spec shares = shares_of_charity(outcome, @slot, charity)
  claim (@of_charity(outcome, charity) == 0)
    == (shares == 0
      or (shares < one_slot(outcome, @slot) and mark(is_up, charity, outcome.prices.size) == 1))
  claim if shares == 0 { mark(is_up, charity, outcome.prices.size) == 0 }

  @row_matches(outcome, table, is_up, charity)
  row_has_spare(outcome, @slot, table, charity)
  charity_splits(outcome, @slot, charity)
  small_rounds_up_to_one(
    shares,
    table.part(charity, outcome.prices.size),
    most_for(outcome, @slot, table, charity),
    table.whole.value(),
  )
}

proof fn Bookings.counts_left_out_alike(
  self,
  outcome: Outcome,
  table: Table,
  is_up: [List<Bool>],
  is_for_everyone: Bool,
) {
  require is_table_of(outcome, @slot, table), @is_marked_by(outcome, is_up)
  require table.is_rounded_by(is_up), avoids_small(outcome, @slot, table, is_for_everyone)
  claim table.left_out_count(is_up)
    == if is_for_everyone { @left_out_count(outcome) - shareless(outcome, @slot) } else { 0 }

  if is_for_everyone {
    prove every charity in 0..outcome.hours.size {
      (if table.avoids(charity) { mark(is_up, charity, table.spare_column()) } else { 0 })
        == (if @of_charity(outcome, charity) == 0 { 1 } else { 0 })
          - (if shares_of_charity(outcome, @slot, charity) == 0 { 1 } else { 0 })
    } by {
      @spare_leaves_out(outcome, table, is_up, charity)
    }
  }
}

proof fn Bookings.follows_avoiding(self, outcome: Outcome, table: Table, is_up: [List<Bool>]) {
  require is_table_of(outcome, @slot, table), @is_marked_by(outcome, is_up)
  require table.is_rounded_by(is_up), avoids_small(outcome, @slot, table, true)
  require table.leaves_fewest_out(is_up)
  claim @leaves_fewest_out(outcome)

  prove every other: Bookings {
    if other.slot == @slot and other.keeps_rules(outcome) {
      @left_out_count(outcome) <= other.left_out_count(outcome)
    }
  } by {
    other.comes_from_rounding(outcome, table)
    other.counts_left_out_alike(outcome, table, other.as_rival(outcome, table).is_up, true)
  }
}

// If neither leaves out more than the other may, then each could make the other's next choice.
proof fn Bookings.chooses_alike(self, plain: Bookings, outcome: Outcome, charity: Int, skill: Int) {
  require plain.slot == @slot, @keeps_rules(outcome), plain.keeps_rules(outcome)
  require @is_preferred(outcome, true), plain.is_preferred(outcome, false)
  require plain.left_out_count(outcome) <= @left_out_count(outcome)
  require 0 <= charity < outcome.hours.size, 0 <= skill < outcome.prices.size
  claim @count(charity, skill) == plain.count(charity, skill)
  decreases (one_slot(outcome, @slot) - leftover(outcome, @slot, charity, skill), charity, skill)

  prove every c in 0..outcome.hours.size {
    every s in 0..outcome.prices.size {
      if leftover(outcome, @slot, c, s) > leftover(outcome, @slot, charity, skill)
          or (leftover(outcome, @slot, c, s) == leftover(outcome, @slot, charity, skill)
            and (c < charity or (c == charity and s < skill))) {
        @count(c, s) == plain.count(c, s)
      }
    }
  } by {
    @chooses_alike(plain, outcome, c, s)
  }

  prove @agrees_before(plain, outcome, charity, skill)
    and plain.agrees_before(self, outcome, charity, skill)
}
