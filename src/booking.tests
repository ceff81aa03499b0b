import random
import tasks
import ./numerals
import ./sheet

fn slot_of(hours: Str) -> Amount { numerals.parse(hours) else panic("that's a number") }

// Books shares that are given in parts of a one-hour slot.
fn booked(whole: Int, shares: [List<Int>], is_for_everyone: Bool = false) -> List<List<Int>> {
  outcome = Outcome {
    denominator: Nat.from_u64(u64(whole)),
    prices: List.filled(shares[0].size, fraction.one()),
    hours: shares.map(row => row.map(share => Nat.from_u64(u64(share)))),
  }

  book(outcome, slot_of("1"), is_for_everyone).slots
    .map(row => row.map(count => Int(count.to_u64() else panic("it's small"))))
}

test "the largest leftover goes up, and a whole share stays" {
  expect booked(10, [[184], [20], [0], [216]]) == [[18], [2], [0], [22]]
}

test "equal leftovers go by row, and then by column" {
  expect booked(3, [[2], [2], [2]]) == [[1], [1], [0]]
  expect booked(2, [[1, 1], [1, 1]]) == [[1, 0], [0, 1]]
}

test "a charity's gains don't pile up" {
  expect booked(10, [[23, 0], [13, 0], [0, 13], [0, 33], [14, 14]])
    == [[2, 0], [1, 0], [0, 2], [0, 3], [2, 1]]
}

test "a charity's losses don't pile up, even if a larger leftover has to go down" {
  expect booked(10, [[16, 0, 0], [0, 27, 0], [0, 0, 17], [4, 3, 3]])
    == [[1, 0, 0], [0, 3, 0], [0, 0, 2], [1, 0, 0]]
}

test "a small charity's slot comes ahead of a larger leftover" {
  expect booked(10, [[27], [18], [14], [1]], is_for_everyone: true) == [[2], [2], [1], [1]]
}

test "shares that add up to exactly one slot get one, with or without the option" {
  expect booked(10, [[16, 0], [0, 14], [4, 6]], each(false, true)) == [[2, 0], [0, 1], [0, 1]]
}

test "nobody is rounded down by a whole slot to make room" {
  expect booked(10, [[28], [1], [1]], is_for_everyone: true) == [[2], [1], [0]]
  expect booked(10, [[20], [4], [6]], is_for_everyone: true) == [[2], [0], [1]]

  // Each of the first charity's shares could go down, but its total of 3.4 can't go to 2.
  expect booked(10, [[18, 16], [2, 0], [0, 4]], is_for_everyone: true) == [[2, 1], [0, 0], [0, 1]]
}

test "a shortage of one skill doesn't cost another small charity its slot" {
  expect booked(10, [[5, 0], [5, 0], [0, 29], [0, 1]], is_for_everyone: true)
    == [[1, 0], [0, 0], [0, 2], [0, 1]]
}

test "the largest leftover goes down if that lets one more charity book" {
  shares: List<List<Int>> = [[4, 1], [3, 0], [3, 0], [0, 19]]
  expect booked(10, shares) == [[1, 0], [0, 0], [0, 0], [0, 2]]
  expect booked(10, shares, is_for_everyone: true) == [[0, 1], [1, 0], [0, 0], [0, 1]]
}

test "only a wanted skill has to be whole slots, and the first that isn't is named" {
  market = sheet.read_market("charity,budget,a,b,c,d\nhours,,1/7,4,3,1.5\nA,1,0,1,1,1")
  expect ["0.5", "3/4", "1", "2", "8"].map(hours => first_uneven_skill(market, slot_of(hours)))
    == [none, 1, 3, 2, 1]
}

// Each skill keeps its total, and each charity's total is rounded down or up. The model only ever
// tries a share rounded down or up, which is the other rule.
fn keeps_rules(whole: Int, shares: [List<Int>], slots: [List<Int>]) -> Bool {
  (every skill in 0..shares[0].size {
    slots.sum(row => row[skill]) * whole == shares.sum(row => row[skill])
  })
    and every charity, row in shares {
      row.sum() / whole <= slots[charity].sum() <= row.sum().ceil_div(whole)
    }
}

fn left_out_count(slots: [List<Int>]) -> Int { slots.count(row => row.sum() == 0) }

// Tries each share that's left up and then down, and stops at the first choices that keep the rules
// without leaving too many charities out. Returns whether there are any.
fn try_choices(
  whole: Int,
  shares: [List<Int>],
  most_left_out: Int,
  edit slots: List<List<Int>>,
  left: [(Int, Int)],
) -> Bool {
  (charity, skill) = left.first()
    else return keeps_rules(whole, shares, slots) and left_out_count(slots) <= most_left_out
  slots[charity][skill] += 1
  if try_choices(whole, shares, most_left_out, edit slots, left[1..]) { return true }
  slots[charity][skill] -= 1
  try_choices(whole, shares, most_left_out, edit slots, left[1..])
}

// The slow model of `book`. It's none if the rules would leave more charities out than that.
fn model_bookings(whole: Int, shares: [List<Int>], most_left_out: Int) -> List<List<Int>>? {
  var uneven = List<(Int, Int)>()
  for charity, row in shares {
    for skill, share in row {
      if share % whole != 0 { uneven.push((charity, skill)) }
    }
  }

  uneven.sort_by(((charity, skill)) => (-(shares[charity][skill] % whole), charity, skill))
  var slots = shares.map(row => row.map(share => share / whole))
  if try_choices(whole, shares, most_left_out, edit slots, uneven) { slots } else { none }
}

// Adds a last charity, whose shares make each skill's total whole.
fn completed(whole: Int, shares: [List<Int>], skills: Int) -> List<List<Int>> {
  shares + [List.filled_by(skills, skill => (-shares.sum(row => row[skill])).floor_mod(whole))]
}

type Charities = Int where 1 <= it <= 4
type Skills = Int where 1 <= it <= 3
type Whole = Int where 2 <= it <= 7

test "agrees with a plain model" (seed: u64, charities: Charities, skills: Skills, whole: Whole) {
  var rng = random.new(seed)
  drawn = List.filled_by(charities - 1, _ => List.filled_by(skills, _ => rng.below(3 * whole)))
  shares = completed(whole, drawn, skills)
  expect booked(whole, shares) == model_bookings(whole, shares, most_left_out: charities)
}

test "for everyone, agrees with the model that leaves the fewest out" (seed: u64, skills: Skills) {
  var rng = random.new(seed), drawn = List.filled(5, List.filled(skills, 0))
  whole = 4 + rng.below(9)
  for edit row in drawn {
    most = if rng.below(3) == 0 { 3 * whole } else { whole / 2 }
    for _ in 0..=rng.below(2) { row[rng.below(skills)] = 1 + rng.below(most) }
  }

  shares = completed(whole, drawn, skills)
  (plain, slots) = (booked(whole, shares), booked(whole, shares, is_for_everyone: true))
  expect slots == model_bookings(whole, shares, most_left_out: left_out_count(slots))
  expect model_bookings(whole, shares, most_left_out: left_out_count(slots) - 1) is none
  expect left_out_count(slots) < left_out_count(plain) or slots == plain
}

// A test measures CPU time in steps, so the limit doesn't depend on the machine. Each charity
// shares a skill with the next, so a change to one booking can reach them all.
test "1,000 charities and 30 skills are booked promptly, however short the slot" {
  hours = List.filled_by(1000, charity => List.filled_by(30, skill => {
    Nat.from_u64(if skill == charity % 30 or skill == (charity + 1) % 30 { 1 } else { 0 })
  }))

  var outcome = Outcome {
    denominator: Nat.from_u64(3),
    prices: List.filled(30, fraction.one()),
    hours,
  }

  for skill in 0..30 {
    given = hours.count(row => not row[skill].is_zero())
    outcome.hours[skill][skill] = Nat.from_u64(u64(1 + (-given).floor_mod(3)))
  }

  slot = slot_of(each("1", "0.{"0".repeat(100)}1"))
  is_for_everyone = each(false, true)
  bookings = tasks.isolated(
    limits: tasks.Limits { cpu: :total(1s) },
    () => book(outcome, slot, is_for_everyone),
  )
  expect bookings.slots.size == 1000
}
