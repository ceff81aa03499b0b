import ./sheet

// It clears with design at 3 points an hour and carpentry at 1.5. Nobody wants juggling.
const example = """
  charity,budget,design,carpentry,juggling
  hours,,4,4,4
  A,15,2,1,0
  B,3,1,2,0
  """

fn nats(numbers: [u64]) -> List<Nat> { numbers.map(number => Nat.from_u64(number)) }

// The prices and the hours are in halves.
fn accepts(prices: [u64], hours: [List<u64>], text: Str = example) -> Bool {
  outcome = Outcome {
    denominator: Nat.from_u64(2),
    prices: nats(prices),
    hours: hours.map(row => nats(row)),
  }

  check(sheet.read_market(text), outcome)
}

test "accepts an outcome that clears the market" {
  expect accepts([6, 3, 0], [[8, 4, 0], [0, 4, 0]])
}

// Each of these outcomes breaks just the one rule.
test "refuses a charity that spends more or less than its budget" {
  expect not accepts([6, 3, 0], [[8, 4, 0], [0, 4, 0]], example.replace("B,3", each("B,2", "B,4")))
}

test "refuses hours that are left over or given twice" {
  changed = example.replace("4,4,4", each("5,4,4", "4,3,4"))
  expect not accepts([6, 3, 0], [[8, 4, 0], [0, 4, 0]], changed)
}

test "refuses a purchase that isn't the best value" {
  expect not accepts([6, 3, 0], [[6, 8, 0], [2, 0, 0]])
}

test "refuses to give out or to price a skill that nobody wants" {
  expect not accepts([6, 3, 0], [[8, 4, 8], [0, 4, 0]])
  expect not accepts([6, 3, 1], [[8, 4, 0], [0, 4, 0]])
}

test "refuses an outcome that leaves out a skill or a charity" {
  expect not accepts([6, 3], [[8, 4], [0, 4]])
  expect not accepts([6, 3, 0], [[8, 4, 0]])
}
