import ./auction
import ./sheet

// Returns the lines about the first charity, in a market with one hour each of two skills.
fn first_charity(rows: Str) -> List<Text> {
  market = sheet.read_market("charity,budget,design,carpentry\nhours,,1,1\n{rows}")
  charity_lines(market, auction.clear(market), 0)
}

test "a skill that ties isn't called worse" {
  expect first_charity("A,2,1,1\nB,2,1,0") == [
    "A spends 2 points, at 0.5 usefulness per point.",
    "  1 hour of carpentry, for 2 points.",
    "  No design: rated 1, it's just as good value, so a swap would gain nothing.",
  ]
}

test "a favorite skill can be too dear, and ratings are shown as they were given" {
  expect first_charity("A,1,0.5,0.25\nB,10,1,0") == [
    "A spends 1 point, at 0.25 usefulness per point.",
    "  1 hour of carpentry, for 1 point.",
    "  No design: rated 0.5, it gives only 0.05 per point. Its price would have to fall to 2.",
  ]
}

test "a difference that no float could hold isn't a tie" {
  lines = first_charity("A,1,1,1.{"0".repeat(40)}1\nB,1,1,0")
  expect lines[2].starts_with("  No design: rated 1, it gives only 1 per point.")
}

test "a charity that receives every skill needs no explanation" {
  expect first_charity("A,3,2,1") == [
    "A spends 3 points, at 1 usefulness per point.",
    "  1 hour of design, for 2 points.",
    "  1 hour of carpentry, for 1 point.",
  ]
}
