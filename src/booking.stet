// Rounds an outcome's shares to whole slots.
import big { Nat }
import ./clearing { Outcome }
import ./fraction { Fraction, Positive }
import ./market { Amount, Market }
import ./rounding { Cell, Table }

// A charity books `slots[charity][skill]` slots of a skill, and each is `slot` hours long.
pub data Bookings { slot: Amount, slots: List<List<Nat>> }

pub fn Bookings.hours_of(self, charity: Size, skill: Size) -> Fraction {
  Fraction.whole(@slots[charity][skill]).mul(@slot)
}

pub fn Bookings.total_hours(self, charity: Size) -> Fraction {
  Fraction.whole(rounding.total(@slots[charity])).mul(@slot)
}

// What a charity's booked hours cost at the market's prices.
pub fn Bookings.points(self, outcome: Outcome, charity: Size) -> Fraction {
  var sum = Nat.zero()
  for skill, count in @slots[charity] { sum = sum.add(count.mul(outcome.prices[skill])) }
  Fraction(sum.mul(@slot.numerator), outcome.denominator.mul(@slot.denominator))
}

// Returns the first wanted skill whose hours aren't a whole number of slots.
pub fn first_uneven_skill(market: Market, slot: Amount) -> Size? {
  for at, skill in market.skills {
    if market.charities.all(charity => charity.ratings[at].is_zero()) { continue }
    if skill.hours.div(slot).denominator != fraction.one() { return at }
  }

  none
}

fn divide(number: Nat, whole: Positive) -> big.NatDivision {
  number.div_rem(whole) else panic("a whole isn't 0")
}

// Splits a charity's shares into whole slots and leftover parts. One more part, the *spare*, makes
// those add up to whole slots. It's rounded up just when the charity's total is rounded down.
fn split(hours: [Nat], slot: Amount, whole: Positive) -> (List<Nat>, List<Nat>) {
  shares = hours.map(amount => divide(amount.mul(slot.denominator), whole))
  parts = shares.map(share => share.remainder)
  excess = divide(rounding.total(parts), whole).remainder
  spare = whole.checked_sub(excess) else panic("a remainder is less than its divisor")
  (shares.map(share => share.quotient), parts + [divide(spare, whole).remainder])
}

// The largest leftover comes first, and equal ones go by row and then column. The spares come last.
fn comes_first(table: Table, cell: Cell, other: Cell) -> Bool {
  (is_spare, is_other_spare) = (cell.column + 1 == table.columns, other.column + 1 == table.columns)
  if is_spare != is_other_spare { return is_other_spare }
  larger = table.parts[cell.row][cell.column].compare(table.parts[other.row][other.column])
  if larger != 0 { larger > 0 } else { (cell.row, cell.column) < (other.row, other.column) }
}

fn order_of_choice(table: Table) -> List<Cell> {
  var cells = List<Cell>()
  for row, parts in table.parts {
    for column, part in parts {
      if not part.is_zero() { cells.push(Cell { row, column }) }
    }
  }

  cells.sort_with((cell, other) => comes_first(table, cell, other))
  cells
}

// Every wanted skill's hours have to be a whole number of slots.
pub fn book(outcome: Outcome, slot: Amount) -> Bookings {
  whole: Positive = outcome.denominator.mul(slot.numerator)
  shares = outcome.hours.map(hours => split(hours, slot, whole))
  leftovers = Table { whole, columns: outcome.prices.size + 1, parts: shares.map(row => row.1) }
  is_up = rounding.choose(leftovers, order_of_choice(leftovers))
  slots = List.filled_by(shares.size, charity => List.filled_by(outcome.prices.size, skill => {
    down = shares[charity].0[skill]
    if is_up[charity][skill] { down.add(fraction.one()) } else { down }
  }))

  Bookings { slot, slots }
}
