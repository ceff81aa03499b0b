import random
import tasks
import ./numerals
import ./sheet

fn slot_of(hours: Str) -> Amount { numerals.parse(hours) else panic("that's a number") }

// Books shares that are given in parts of a one-hour slot.
fn booked(whole: Int, shares: [List<Int>]) -> List<List<Int>> {
  outcome = Outcome {
    denominator: Nat.from_u64(u64(whole)),
    prices: List.filled(shares[0].size, fraction.one()),
    hours: shares.map(row => row.map(share => Nat.from_u64(u64(share)))),
  }

  book(outcome, slot_of("1")).slots
    .map(row => row.map(count => Int(count.to_u64() else panic("it's small"))))
}

test "the largest leftover goes up, and a whole share stays" {
  expect booked(10, [[184], [20], [0], [216]]) == [[18], [2], [0], [22]]
}

test "equal leftovers go by row, and then by column" {
  expect booked(3, [[2], [2], [2]]) == [[1], [1], [0]]
  expect booked(2, [[1, 1], [1, 1]]) == [[1, 0], [0, 1]]
}

test "a charity's gains don't pile up" {
  expect booked(10, [[23, 0], [13, 0], [0, 13], [0, 33], [14, 14]])
    == [[2, 0], [1, 0], [0, 2], [0, 3], [2, 1]]
}

test "a charity's losses don't pile up, even if a larger leftover has to go down" {
  expect booked(10, [[16, 0, 0], [0, 27, 0], [0, 0, 17], [4, 3, 3]])
    == [[1, 0, 0], [0, 3, 0], [0, 0, 2], [1, 0, 0]]
}

test "only a wanted skill has to be whole slots, and the first that isn't is named" {
  market = sheet.read_market("charity,budget,a,b,c,d\nhours,,1/7,4,3,1.5\nA,1,0,1,1,1")
  expect ["0.5", "3/4", "1", "2", "8"].map(hours => first_uneven_skill(market, slot_of(hours)))
    == [none, 1, 3, 2, 1]
}

// The three rules, in the ticket's words.
fn keeps_rules(whole: Int, shares: [List<Int>], slots: [List<Int>]) -> Bool {
  (every skill in 0..shares[0].size {
    slots.sum(row => row[skill]) * whole == shares.sum(row => row[skill])
  })
    and every charity, row in shares {
      row.sum() / whole <= slots[charity].sum() <= row.sum().ceil_div(whole)
    }
}

// Rounds each share up if the rules can still be kept, by trying all the choices that are left.
fn model(whole: Int, shares: [List<Int>], edit slots: List<List<Int>>, left: [(Int, Int)]) -> Bool {
  (charity, skill) = left.first() else return keeps_rules(whole, shares, slots)
  slots[charity][skill] += 1
  if model(whole, shares, edit slots, left[1..]) { return true }
  slots[charity][skill] -= 1
  model(whole, shares, edit slots, left[1..])
}

type Charities = Int where 1 <= it <= 4
type Skills = Int where 1 <= it <= 3
type Whole = Int where 2 <= it <= 7

test "agrees with a plain model" (seed: u64, charities: Charities, skills: Skills, whole: Whole) {
  var rng = random.new(seed), shares = List<List<Int>>(), uneven = List<(Int, Int)>()
  for _ in 1..charities {
    shares.push(List.filled_by(skills, _ => rng.below(3 * whole)))
  }

  shares.push(List.filled_by(skills, skill => (-shares.sum(row => row[skill])).floor_mod(whole)))
  for charity, row in shares {
    for skill, share in row {
      if share % whole != 0 { uneven.push((charity, skill)) }
    }
  }

  uneven.sort_by(((charity, skill)) => (-(shares[charity][skill] % whole), charity, skill))
  var slots = shares.map(row => row.map(share => share / whole))
  expect model(whole, shares, edit slots, uneven)
  expect booked(whole, shares) == slots
}

// A test measures CPU time in steps, so the limit doesn't depend on the machine. Each charity
// shares a skill with the next, so a change to one booking can reach them all.
test "1,000 charities and 30 skills are booked promptly, however short the slot" {
  hours = List.filled_by(1000, charity => List.filled_by(30, skill => {
    Nat.from_u64(if skill == charity % 30 or skill == (charity + 1) % 30 { 1 } else { 0 })
  }))

  var outcome = Outcome {
    denominator: Nat.from_u64(3),
    prices: List.filled(30, fraction.one()),
    hours,
  }

  for skill in 0..30 {
    given = hours.count(row => not row[skill].is_zero())
    outcome.hours[skill][skill] = Nat.from_u64(u64(1 + (-given).floor_mod(3)))
  }

  slot = slot_of(each("1", "0.{"0".repeat(100)}1"))
  bookings = tasks.isolated(limits: tasks.Limits { cpu: :total(1s) }, () => book(outcome, slot))
  expect bookings.slots.size == 1000
}
