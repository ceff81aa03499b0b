// Rounds an outcome's shares to whole slots.
//
// Each share keeps its whole slots, and rounding.stet chooses which of the leftover parts go up.
// Its table has a row for each charity and a column for each skill, and it keeps the total of each.
//
// A charity's leftovers needn't add up to whole slots, so its row gets one more part, the *spare*,
// which makes them do so. The spare is rounded up just when the charity's total is rounded down.
// For example, leftovers of 0.1 and 0.2 get a spare of 0.7, and exactly one of the three goes up.
//
// A charity that books nothing is *left out*. That happens just when it's *small*, with shares of
// less than one slot in all, and its spare goes up. So all that --everyone does is to have the
// small charities' rows *avoid* their spares, and the rounding then brings as many of those down as
// it can.
import big { Nat }
import ./clearing { Outcome, given_out, is_wanted, price, received }
import ./fraction { Fraction, Positive }
import ./market { Amount, Market }
import ./lemmas
import ./rounding { Cell, Rival, Table, in_column, in_row, lists, mark }
import ./naturals { item }

part proofs/booking, proofs/everyone

// A charity books `slots[charity][skill]` slots of a skill, and each is `slot` hours long.
pub data Bookings { slot: Amount, slots: List<List<Nat>> }

pub spec fn Bookings.count(self, charity: Int, skill: Int) -> Int {
  claim result >= 0

  if 0 <= charity < @slots.size { item(@slots[charity], skill) } else { 0 }
}

pub spec fn Bookings.fits(self, outcome: Outcome) -> Bool {
  @slots.size == outcome.hours.size and every row in @slots { row.size == outcome.prices.size }
}

pub spec fn Bookings.of_skill(self, outcome: Outcome, skill: Int) -> Int {
  range_list(0, outcome.hours.size).sum(charity => @count(charity, skill))
}

pub spec fn Bookings.of_charity(self, outcome: Outcome, charity: Int) -> Int {
  range_list(0, outcome.prices.size).sum(skill => @count(charity, skill))
}

// A charity's share of a skill is `share / one_slot` slots.
pub spec fn share(outcome: Outcome, slot: Amount, charity: Int, skill: Int) -> Int {
  claim result >= 0

  received(outcome, charity, skill) * slot.below()
}

pub spec fn one_slot(outcome: Outcome, slot: Amount) -> Int {
  claim result > 0

  outcome.denominator.value() * slot.above()
}

pub spec fn shares_of_skill(outcome: Outcome, slot: Amount, skill: Int) -> Int {
  range_list(0, outcome.hours.size).sum(charity => share(outcome, slot, charity, skill))
}

pub spec fn shares_of_charity(outcome: Outcome, slot: Amount, charity: Int) -> Int {
  range_list(0, outcome.prices.size).sum(skill => share(outcome, slot, charity, skill))
}

// The count is less than 1 from `above / below`, so it's that rounded down or up.
pub spec fn is_rounded(count: Int, above: Int, below: Int) -> Bool {
  above - below < count * below < above + below
}

// Each share and each charity's total is rounded down or up, and each skill keeps its total.
pub spec fn Bookings.keeps_rules(self, outcome: Outcome) -> Bool {
  whole = one_slot(outcome, @slot)
  (every charity in 0..outcome.hours.size {
    every skill in 0..outcome.prices.size {
      is_rounded(@count(charity, skill), share(outcome, @slot, charity, skill), whole)
    }
  })
    and (every skill in 0..outcome.prices.size {
      @of_skill(outcome, skill) * whole == shares_of_skill(outcome, @slot, skill)
    })
    and every charity in 0..outcome.hours.size {
      is_rounded(@of_charity(outcome, charity), shares_of_charity(outcome, @slot, charity), whole)
    }
}

// How many charities book nothing.
pub spec fn Bookings.left_out_count(self, outcome: Outcome) -> Int {
  claim result >= 0

  range_list(0, outcome.hours.size)
    .sum(charity => if @of_charity(outcome, charity) == 0 { 1 } else { 0 })
}

pub spec fn Bookings.leaves_fewest_out(self, outcome: Outcome) -> Bool {
  opaque
  every other: Bookings {
    if other.slot == @slot and other.keeps_rules(outcome) {
      @left_out_count(outcome) <= other.left_out_count(outcome)
    }
  }
}

pub spec fn leftover(outcome: Outcome, slot: Amount, charity: Int, skill: Int) -> Int {
  share(outcome, slot, charity, skill) % one_slot(outcome, slot)
}

// Both make the same choice for each share that's taken before this one: those with a larger
// leftover, and those with an equal one that come earlier in the sheet.
pub spec fn Bookings.agrees_before(
  self,
  other: Bookings,
  outcome: Outcome,
  charity: Int,
  skill: Int,
) -> Bool {
  every c in 0..outcome.hours.size {
    every s in 0..outcome.prices.size {
      larger = leftover(outcome, @slot, c, s) - leftover(outcome, @slot, charity, skill)
      is_earlier = larger > 0 or (larger == 0 and (c < charity or (c == charity and s < skill)))
      not is_earlier or @count(c, s) == other.count(c, s)
    }
  }
}

// A share is only rounded down if no bookings with the same earlier choices could round it up.
// If they're for everyone, bookings that leave more charities out don't count.
pub spec fn Bookings.is_preferred(self, outcome: Outcome, is_for_everyone: Bool) -> Bool {
  opaque
  every other: Bookings {
    every charity in 0..outcome.hours.size {
      every skill in 0..outcome.prices.size {
        if other.slot == @slot
            and other.keeps_rules(outcome)
            and (not is_for_everyone or other.left_out_count(outcome) <= @left_out_count(outcome))
            and @agrees_before(other, outcome, charity, skill) {
          other.count(charity, skill) <= @count(charity, skill)
        }
      }
    }
  }
}

// The slots that are booked add up to the hours on offer, unless nobody wants the skill.
pub spec fn Bookings.books_every_hour(self, market: Market, outcome: Outcome) -> Bool {
  every at, skill in market.skills {
    if is_wanted(market, at) {
      skill.hours.is_ratio(@of_skill(outcome, at) * @slot.above(), @slot.below())
    } else {
      @of_skill(outcome, at) == 0
    }
  }
}

pub spec fn has_whole_slots(outcome: Outcome, slot: Amount) -> Bool {
  every skill in 0..outcome.prices.size {
    shares_of_skill(outcome, slot, skill) % one_slot(outcome, slot) == 0
  }
}

pub spec fn is_uneven(market: Market, slot: Amount, skill: Int) -> Bool {
  0 <= skill < market.skills.size
    and is_wanted(market, skill)
    and market.skills[skill].hours.above() * slot.below()
        % (market.skills[skill].hours.below() * slot.above())
      != 0
}

pub fn Bookings.hours_of(self, charity: Size, skill: Size) -> Fraction {
  claim result.is_ratio(@count(charity, skill) * @slot.above(), @slot.below())

  Fraction.whole(@slots[charity][skill]).mul(@slot)
}

pub fn Bookings.total_hours(self, charity: Size) -> Fraction {
  require charity < @slots.size
  claim result.is_ratio(
    range_list(0, @slots[charity].size).sum(skill => @count(charity, skill)) * @slot.above(),
    @slot.below(),
  )

  Fraction.whole(naturals.sum(@slots[charity])).mul(@slot)
}

// Returns the charities that book nothing, in the sheet's order.
pub fn Bookings.left_out(self) -> List<Size> {
  claim every at in 1..result.size { result[at - 1] < result[at] }
  claim every charity in result { charity < @slots.size }
  claim every charity, row in @slots { result.has(charity) == row.all(count => count.is_zero()) }

  var charities = List<Size>()
  for charity, row in @slots {
    if row.all(count => count.is_zero()) { charities.push(charity) }
  }

  charities
}

// What a charity's booked hours cost at the market's prices.
pub fn Bookings.points(self, outcome: Outcome, charity: Size) -> Fraction {
  proved require @fits(outcome) and charity < @slots.size
  claim result.is_ratio(
    range_list(0, outcome.prices.size).sum(skill => @count(charity, skill) * price(outcome, skill))
      * @slot.above(),
    outcome.denominator.value() * @slot.below(),
  )

  var sum = Nat.zero()
  for at, count in @slots[charity] {
    invariant sum.value()
      == range_list(0, at).sum(skill => @count(charity, skill) * price(outcome, skill))

    sum = sum.add(count.mul(outcome.prices[at]))
  }

  Fraction(sum.mul(@slot.numerator), outcome.denominator.mul(@slot.denominator))
}

// Returns the first wanted skill whose hours aren't a whole number of slots.
pub fn first_uneven_skill(market: Market, slot: Amount) -> Size? {
  claim if result is some(at) { is_uneven(market, slot, at) }
  claim every earlier in 0..(result else market.skills.size) {
    not is_uneven(market, slot, earlier)
  }

  for at, skill in market.skills {
    invariant every earlier in 0..at { not is_uneven(market, slot, earlier) }

    if market.charities.all(charity => charity.ratings[at].is_zero()) { continue }
    hours = skill.hours
    slots = divide(hours.numerator.mul(slot.denominator), hours.denominator.mul(slot.numerator))
    if not slots.remainder.is_zero() { return at }
  }

  none
}

fn divide(number: Nat, whole: Positive) -> big.NatDivision {
  number.div_rem(whole) else panic("a whole isn't 0")
}

// Returns the leftover parts of a charity's shares, and then its spare.
fn leftovers_of(outcome: Outcome, slot: Amount, charity: Size, whole: Positive) -> List<Nat> {
  proved require charity < outcome.hours.size and whole.value() == one_slot(outcome, slot)
  claim result.size == outcome.prices.size + 1
  claim every column, part in result {
    part.value() == leftover_or_spare(outcome, slot, charity, column)
  }

  parts = outcome.hours[charity].map(hours => divide(hours.mul(slot.denominator), whole).remainder)
  prove every skill in 0..parts.size {
    item(parts, skill) == leftover(outcome, slot, charity, skill)
  }

  sum = naturals.sum(parts)
  prove sum.value() == leftovers_of_charity(outcome, slot, charity)
  spare = whole.checked_sub(divide(sum, whole).remainder)
    else panic("a remainder is less than its divisor")
  parts + [divide(spare, whole).remainder]
}

// The charity's shares add up to less than one slot.
fn is_small(outcome: Outcome, slot: Amount, charity: Size, whole: Positive) -> Bool {
  proved require charity < outcome.hours.size and whole.value() == one_slot(outcome, slot)
  claim result == (shares_of_charity(outcome, slot, charity) < one_slot(outcome, slot))

  proof sum_scaled(
    range_list(0, outcome.prices.size),
    slot.below(),
    skill => item(outcome.hours[charity], skill),
    skill => share(outcome, slot, charity, skill),
  )
  naturals.sum(outcome.hours[charity]).mul(slot.denominator).compare(whole) < 0
}

fn leftover_table(outcome: Outcome, slot: Amount, is_for_everyone: Bool) -> Table {
  claim is_table_of(outcome, slot, result) and avoids_small(outcome, slot, result, is_for_everyone)

  whole: Positive = outcome.denominator.mul(slot.numerator)
  var parts = List<List<Nat>>()
  for charity in 0..outcome.hours.size {
    invariant parts.size == charity

    parts.push(leftovers_of(outcome, slot, charity, whole))
  }

  avoids_spare = List.filled_by(
    parts.size,
    charity => is_for_everyone and is_small(outcome, slot, charity, whole),
  )
  Table { whole, columns: outcome.prices.size + 1, parts, avoids_spare }
}

type Leftover { cell: Cell, part: Nat, is_spare: Bool }

// The largest comes first, and equal ones go by row and then column. The spares come last.
fn Leftover.comes_before(self, other: Leftover) -> Bool {
  if @is_spare != other.is_spare { return other.is_spare }
  larger = @part.compare(other.part)
  if larger != 0 { return larger > 0 }
  (@cell.row, @cell.column) < (other.cell.row, other.cell.column)
}

fn cells_above_zero(table: Table) -> List<Cell> {
  claim table.is_listed_by(result)

  var cells = List<Cell>()
  for row, parts in table.parts {
    for column, part in parts {
      invariant is_listed_up_to(table, cells, row, column)

      if not part.is_zero() { cells.push(Cell { row, column }) }
    }
  }

  cells
}

fn in_order_of_choice(table: Table, cells: [Cell]) -> List<Cell> {
  proved require every cell in cells { table.has_cell(cell) }
  claim is_permutation(result, cells)
  claim is_in_order(table, result)

  var leftovers = cells.map(cell => Leftover {
    cell,
    part: table.parts[cell.row][cell.column],
    is_spare: cell.column == table.spare_column(),
  })

  spec unsorted = leftovers
  prove identical(unsorted.map(each => each.cell), cells)
  leftovers.sort_with((first, other) => first.comes_before(other))
  prove every each in leftovers {
    each.part.value() == table.part(each.cell.row, each.cell.column)
      and each.is_spare == (each.cell.column == table.spare_column())
  }

  leftovers.map(each => each.cell)
}

fn round_shares(
  outcome: Outcome,
  slot: Amount,
  charity: Size,
  whole: Positive,
  is_up: [List<Bool>],
) -> List<Nat> {
  proved require charity < outcome.hours.size and whole.value() == one_slot(outcome, slot)
  proved require charity < is_up.size and is_up[charity].size >= outcome.prices.size
  claim result.size == outcome.prices.size
  claim every skill, count in result {
    count.value() == rounded_down(outcome, slot, charity, skill) + mark(is_up, charity, skill)
  }

  List.filled_by(outcome.prices.size, skill => {
    down = divide(outcome.hours[charity][skill].mul(slot.denominator), whole).quotient
    if is_up[charity][skill] { down.add(fraction.one()) } else { down }
  })
}

pub fn book(outcome: Outcome, slot: Amount, is_for_everyone: Bool) -> Bookings {
  proved require has_whole_slots(outcome, slot)

  // There are always bookings. The recursion is the library's, which halves a long number.
  claim terminates
  claim never panics except ["deep recursion"]
  claim result.slot == slot and result.fits(outcome)
  claim result.keeps_rules(outcome) and result.is_preferred(outcome, is_for_everyone)
  claim if is_for_everyone { result.leaves_fewest_out(outcome) }

  // Nobody books a skill in which they have no share.
  claim every charity in 0..outcome.hours.size {
    every skill in 0..outcome.prices.size {
      if received(outcome, charity, skill) == 0 { result.count(charity, skill) == 0 }
    }
  }

  table = leftover_table(outcome, slot, is_for_everyone)
  cells = cells_above_zero(table)
  order = in_order_of_choice(table, cells)
  proof is_still_listed(table, cells, order)
  proof table_is_valid(outcome, slot, table)
  is_up = rounding.choose(table, order)
  slots =
    List.filled_by(is_up.size, charity => round_shares(outcome, slot, charity, table.whole, is_up))
  bookings = Bookings { slot, slots }
  proof bookings.follows_rounding(outcome, table, is_up)
  proof bookings.follows_order(outcome, table, order, is_up, is_for_everyone)
  proof if is_for_everyone { bookings.follows_avoiding(outcome, table, is_up) }
  bookings
}

// If any bookings that keep the rules give each small charity a slot, so do those for everyone, and
// then nobody books nothing.
pub proof fn Bookings.serve_everyone(self, outcome: Outcome, other: Bookings) {
  require @keeps_rules(outcome), @leaves_fewest_out(outcome)
  require other.slot == @slot, other.keeps_rules(outcome)
  require every charity in 0..outcome.hours.size {
    if shares_of_charity(outcome, @slot, charity) < one_slot(outcome, @slot) {
      other.of_charity(outcome, charity) == 1
    }
  }

  claim every charity in 0..outcome.hours.size {
    if shares_of_charity(outcome, @slot, charity) < one_slot(outcome, @slot) {
      @of_charity(outcome, charity) == 1
    } else {
      @of_charity(outcome, charity) >= 1
    }
  }

  prove every charity in 0..outcome.hours.size { other.of_charity(outcome, charity) >= 1 }
  prove other.left_out_count(outcome) == 0
  prove @left_out_count(outcome) <= 0
  prove every charity in 0..outcome.hours.size { @of_charity(outcome, charity) != 0 }
}

// Booking for everyone changes nothing unless it leaves fewer charities out. So it changes nothing
// if every charity already books something.
pub proof fn changes_only_to_serve_more(outcome: Outcome, slot: Amount) {
  require has_whole_slots(outcome, slot)
  claim book(outcome, slot, true).left_out_count(outcome)
      < book(outcome, slot, false).left_out_count(outcome)
    or every charity in 0..outcome.hours.size {
      every skill in 0..outcome.prices.size {
        book(outcome, slot, true).count(charity, skill)
          == book(outcome, slot, false).count(charity, skill)
      }
    }

  (plain, fair) = (book(outcome, slot, false), book(outcome, slot, true))
  if plain.left_out_count(outcome) <= fair.left_out_count(outcome) {
    prove every charity in 0..outcome.hours.size {
      every skill in 0..outcome.prices.size {
        fair.count(charity, skill) == plain.count(charity, skill)
      }
    } by {
      fair.chooses_alike(plain, outcome, charity, skill)
    }
  }
}

// Rounding never hands a charity a slot that's of no use to it, or worse value than another.
pub proof fn Bookings.are_best_value(
  self,
  market: Market,
  outcome: Outcome,
  charity: Int,
  skill: Int,
) {
  require clearing.clears(market, outcome),
    @fits(outcome),
    @keeps_rules(outcome),
    @count(charity, skill) > 0
  claim clearing.rating(market, charity, skill) > 0
  claim every other in 0..market.skills.size {
    clearing.is_as_good(market, outcome, charity, skill, other)
  }

  lemmas.nothing_useless_is_received(market, outcome, charity, skill)
}
