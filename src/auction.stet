// Finds the outcome that clears a market, by raising prices and rerouting spending.
//
// Charities join one at a time, and the market is cleared for those that have joined. A link from a
// charity to a skill holds the points that it spends there, and only leads to one of its best
// values. The links never form a cycle, so those that reach a newcomer form a tree, its *group*.
//
// The newcomer's points go into the market by raising all the group's prices in proportion, which
// keeps the group's skills tied with each other. A rise stops when
// - the newcomer's budget is spent, or
// - a charity has moved all its spending off a link, which is cut, so that the group shrinks, or
// - a skill outside becomes as good for a member, which links to it, so that the group grows.
//
// The proof follows a ledger, which has the same prices and points as whole numbers. In proofs/,
// books.stet says what stays true of it, bidding.stet shows that each step keeps that, and
// progress.stet says why only so many links can be cut. Between two cuts the group only grows.
import big { Nat }
import ./clearing { Outcome, rating }
import ./fraction { Fraction }
import ./lemmas
import ./links { Branch, Links }
import ./market { Market }
import ./proofs/bidding {
  free_usefulness, has_tie, is_cut_if_emptied, is_fair_rate, is_free, is_ready, is_rise, opened,
  stay_best, takes_free_skills, ties_at, unreached,
}
import ./proofs/books { hours, is_as_good, is_bidding, is_cleared, is_fair, stays_as_good, unit }
import ./proofs/forest { contains, is_attached, is_within }
import ./proofs/ledger {
  Ledger, branch_cost, branches_cost_something, cost_beyond, gain, growth, is_raised, loss,
  new_points, no_child_comes_first,
}
import ./proofs/progress

part auction/opening
part auction/alternatives
part auction/rising
part auction/outcome
part proofs/auction
part proofs/rising

type Auction {
  market: read Market,
  prices: List<Fraction>,  // A price is 0 until a charity that wants the skill has joined.
  links: Links,
  ledger: ProofOnly<Ledger>,  // the same prices and points, over one denominator
}

spec fn Auction.point(self) -> Int { books.point(@market, @ledger) }

// The link holds `above / below` points, or else there's none and that's 0.
spec fn holds(links: Links, charity: Int, skill: Int, above: Int, below: Int) -> Bool {
  if links.amount(charity, skill) is some(points) {
    points.is_ratio(above, below)
  } else {
    above == 0
  }
}

spec fn Auction.matches_ledger(self) -> Bool {
  @prices.size == @links.skills()
    and (every skill, price in @prices { price.is_ratio(@ledger.price(skill), @ledger.scale) })
    and every c in 0..@links.charities() {
      every s in 0..@links.skills() { holds(@links, c, s, @ledger.paid(c, s), @point()) }
    }
}

spec fn Auction.is_sound(self) -> Bool {
  @matches_ledger() and books.is_sound(@market, @links, @ledger)
}

spec fn Auction.is_cleared_for(self, count: Int) -> Bool {
  @matches_ledger() and is_cleared(@market, @links, @ledger, count)
}

spec fn Auction.is_bidding(self, newcomer: Int, unspent: Fraction) -> Bool {
  @matches_ledger()
    and is_bidding(@market, @links, @ledger, newcomer)
    and unspent.is_ratio(books.unspent(@market, @ledger, newcomer), @point())
}

fn Auction.cost_of_all_hours(self, skill: Size) -> Fraction {
  @prices[skill].mul(@market.skills[skill].hours)
}

// Each step lowers one of these and raises none before it: it cuts a link, or adds a skill to the
// group, or rises to the tie at which it will. None is ever negative, so the steps come to an end.
spec fn Auction.distance(self, newcomer: Int) -> (Int, Int, Int) {
  (
    progress.all_surpluses(@ledger, newcomer),
    unreached(@links, newcomer),
    if has_tie(@market, @links, @ledger, newcomer) { 0 } else { 1 },
  )
}

spec fn Auction.is_ahead_of(self, earlier: Auction, newcomer: Int) -> Bool {
  ((a, b, c), (x, y, z)) = (@distance(newcomer), earlier.distance(newcomer))
  a < x or (a == x and (b < y or (b == y and c < z)))
}

// Adds one link or makes one rise, and returns the points that the newcomer has left.
fn Auction.step(edit self, newcomer: Size, unspent: Fraction) -> Fraction {
  proved require @is_bidding(newcomer, unspent) and unspent.above() > 0
  claim @is_bidding(newcomer, result)
  claim result.above() == 0 or @is_ahead_of(old self, newcomer)

  proof unspent.has_sign_of(books.unspent(@market, @ledger, newcomer), @point())
  group = @links.group_of(newcomer)
  nearest = @nearest_alternative(group)
  if nearest is some(found) and found.times.compare(found.over) == 0 {
    // The alternative already ties, so a link to it leads to one of the charity's best values.
    prove ties_at(@market, @links, @ledger, found.charity, found.bought, found.skill, 1, 1)
    @links.add(found.charity, found.skill, Fraction.zero())
    proof bidding.new_link_keeps_books(
      @market,
      old @links,
      @links,
      @ledger,
      newcomer,
      group,
      found.charity,
      found.bought,
      found.skill,
    )
    return unspent
  }

  @raise(newcomer, group, unspent, nearest)
}

fn Auction.admit(edit self, newcomer: Size) {
  proved require @is_cleared_for(newcomer) and newcomer < @market.charities.size
  claim @is_cleared_for(newcomer + 1)

  var unspent = @open_bidding(newcomer)
  while not unspent.is_zero() {
    // The books balance, but for what the newcomer has yet to spend.
    invariant @is_bidding(newcomer, unspent)
    decreases (
      min(unspent.above(), 1),
      @distance(newcomer).0,
      @distance(newcomer).1,
      @distance(newcomer).2,
    )

    unspent = @step(newcomer, unspent)
  }

  proof unspent.has_sign_of(books.unspent(@market, @ledger, newcomer), @point())
}

fn run(market: Market) -> Outcome {
  claim clearing.clears(market, result)

  var auction = Auction {
    market,
    prices: List.filled(market.skills.size, Fraction.zero()),
    links: Links(market),
    ledger: proof_only(books.empty_ledger(market)),
  }

  proof books.starts_cleared(market, auction.links)
  for charity in 0..market.charities.size {
    invariant auction.is_cleared_for(charity)

    auction.admit(charity)
  }

  auction.outcome()
}

// The check is proved never to fail. It's cheap, and stays as a second line of defense.
pub fn clear(market: Market) -> Outcome {
  // Every market gets prices. The recursion is the library's, which halves a long number.
  claim terminates
  claim never panics except ["deep recursion"]
  claim clearing.clears(market, result)

  outcome = run(market)
  if not clearing.check(market, outcome) { panic("the auction's outcome doesn't clear the market") }
  outcome
}
