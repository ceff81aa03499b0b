// `clear` panics on an outcome that breaks a rule, so each call of it here tests all of those too.
import random
import sim
import ./numerals
import ./sheet

fn prices(outcome: Outcome) -> List<Fraction> {
  List.filled_by(outcome.prices.size, skill => outcome.price(skill))
}

fn exactly(number: Fraction) -> Text { numerals.show(number).cut(' ').0 }

// Returns the prices, and then each charity's hours.
fn solve(text: Str) -> List<Text> {
  outcome = clear(sheet.read_market(text))
  var lines: List<Text> = [prices(outcome).map(price => exactly(price)).join(" ")]
  for charity, row in outcome.hours {
    lines.push(
      List.filled_by(row.size, skill => exactly(outcome.hours_of(charity, skill))).join(" ")
    )
  }

  lines
}

test "a lone charity takes all that it wants, at prices in proportion to its ratings" {
  expect solve("charity,budget,a,b,c\nhours,,10,5,7\nA,100,3,2,0") == ["7.5 5 0", "10 5 0"]
}

test "one skill is shared in proportion to the budgets" {
  expect solve("charity,budget,a\nhours,,10\nA,1,9\nB,2,1") == ["0.3", "10/3", "20/3"]
}

test "a rich newcomer pushes a charity off its favorite skill" {
  expect solve("charity,budget,a,b\nhours,,1,1\nA,1,2,1\nB,10,1,0") == ["10 1", "0 1", "1 0"]
}

test "a charity moves on to a skill that it didn't buy at first" {
  expect solve("charity,budget,a,b\nhours,,1,1\nA,1,0,1\nB,2,2,1\nC,3,1,0")
    == ["4 2", "0 0.5", "0.25 0.5", "0.75 0"]
}

// Any split of each charity's two hours would clear this. A change that picks another should do so
// on purpose, since a company may run the same sheet again.
test "a tie is settled in the same way as before" {
  expect solve("charity,budget,a,b,c\nhours,,2,2,2\nA,2,1,1,1\nB,2,1,1,1\nC,2,1,1,1")
    == ["1 1 1", "0 0 2", "0 2 0", "2 0 0"]
}

fn random_market(seed: u64, charities: Int, skills: Int, top: Int) -> Market {
  var rng = random.new(seed), text = "charity,budget"
  for skill in 0..skills { text += ",s{skill}" }
  text += "\nhours,"
  for _ in 0..skills { text += ",{1 + rng.below(top)}/{1 + rng.below(2)}" }
  for charity in 0..charities {
    text += "\nc{charity},{1 + rng.below(top)}/{1 + rng.below(2)}"
    needed = rng.below(skills)
    for skill in 0..skills {
      text += ",{rng.below(top) + if skill == needed { 1 } else { 0 }}"
    }
  }

  sheet.read_market(text) catch mistake { panic("{mistake.message}") }
}

type Count = Int where 1 <= it <= 8

// With few different numbers, there are many ties and many ratings of 0.
table Spread | top: Int {
  two        | 2
  three      | 3
  ten        | 10
  billion    | 1_000_000_000
}

test "the order of the charities changes no price" (
  seed: u64,
  charities: Count,
  skills: Count,
  spread: Spread,
) {
  market = random_market(seed, charities, skills, spread.top)
  reversed = Market { ..market, charities: market.charities.reversed() }
  expect prices(clear(reversed)) == prices(clear(market))
}

test "multiplying one charity's ratings changes no price, and nobody's hours" (
  seed: u64,
  charities: Count,
  skills: Count,
  spread: Spread,
  factor: u32,
) {
  market = random_market(seed, charities, skills, spread.top)
  var scaled = copy market.charities
  edit charity = scaled[Sim.below(charities)]
  charity.ratings = charity.ratings.map(rating => rating.mul(Nat.from_u64(u64(factor) + 1)))
  expect clear(Market { ..market, charities: scaled }) == clear(market)
}

test "clears larger markets" {
  market = random_market(each(1, 2, 3), 40, 12, each(Spread.all).top)
  expect clearing.check(market, run(market))
}

test "clears every market of three charities and two skills with small numbers" {
  rows = ["1,0", "0,1", "1,1", "1,2", "2,1"].flat_map(ratings => ["1,{ratings}", "2,{ratings}"])
  market = sheet.read_market(
    "charity,budget,a,b\nhours,,1,2\nA,{each(rows)}\nB,{each(rows)}\nC,{each(rows)}"
  )

  expect clearing.check(market, run(market))
}
