// Finds the outcome that clears a market, by raising prices and rerouting spending.
//
// Charities join one at a time, and the market is cleared for those that have joined. A link from a
// charity to a skill holds the points that it spends there, and only leads to one of its best
// values. The links never form a cycle, so those that reach a newcomer form a tree, its *group*.
//
// The newcomer's points go into the market by raising all the group's prices in proportion, which
// keeps the group's skills tied with each other. A rise stops when
// - the newcomer's budget is spent, or
// - a charity has moved all its spending off a link, which is cut, so that the group shrinks, or
// - a skill outside becomes as good for a member, which links to it, so that the group grows.
//
// It ends because between two rises the group only grows, and because one set of links suits just
// one range of the newcomer's spending, which only goes up.
import big { Nat }
import ./bidding {
  free_usefulness, is_fair_rate, is_free, opened, stay_best, takes_free_skills, ties_at,
}
import ./books {
  hours, is_as_good, is_bidding, is_cleared, is_fair, is_paid_for, stays_as_good, unit,
}
import ./clearing { Outcome, rating }
import ./forest { contains }
import ./fraction { Fraction }
import ./ledger { Ledger }
import ./lemmas
import ./links { Branch, Links }
import ./market { Market }

part auction/opening, auction/alternatives, auction/outcome

type Auction {
  market: read Market,
  prices: List<Fraction>,  // A price is 0 until a charity that wants the skill has joined.
  links: Links,
  ledger: ProofOnly<Ledger>,  // the same prices and points, over one denominator
}

// The link holds `above / below` points, or else there's none and that's 0.
spec fn holds(links: Links, charity: Int, skill: Int, above: Int, below: Int) -> Bool {
  if links.amount(charity, skill) is some(points) {
    points.is_ratio(above, below)
  } else {
    above == 0
  }
}

spec fn Auction.matches_ledger(self) -> Bool {
  @prices.size == @links.skills()
    and (every skill, price in @prices { price.is_ratio(@ledger.price(skill), @ledger.scale) })
    and every c in 0..@links.charities() {
      every s in 0..@links.skills() {
        holds(@links, c, s, @ledger.paid(c, s), @ledger.scale * unit(@market))
      }
    }
}

spec fn Auction.is_sound(self) -> Bool {
  @matches_ledger() and books.is_sound(@market, @links, @ledger)
}

spec fn Auction.is_cleared_for(self, count: Int) -> Bool {
  @matches_ledger() and is_cleared(@market, @links, @ledger, count)
}

spec fn Auction.is_bidding(self, newcomer: Int, unspent: Fraction) -> Bool {
  @matches_ledger()
    and is_bidding(@market, @links, @ledger, newcomer)
    and unspent.is_ratio(books.unspent(@market, @ledger, newcomer), @ledger.scale * unit(@market))
}

fn Auction.cost_of_all_hours(self, skill: Size) -> Fraction {
  @prices[skill].mul(@market.skills[skill].hours)
}

// Returns what each branch's skill costs, together with all the skills beyond it.
fn Auction.branch_costs(self, group: [Branch]) -> List<Fraction> {
  var costs = group.map(branch => @cost_of_all_hours(branch.skill))
  for at, branch in reverse group {
    if branch.parent is some(parent) { costs[parent] = costs[parent].add(costs[at]) }
  }

  costs
}

// Raises the group's prices by as much as it can, up to the share `limit`, and returns the points
// that the newcomer has left. Each branch's buyer pays for the whole of that branch's rise, out of
// what it was spending on the skill before it.
fn Auction.raise(edit self, group: [Branch], unspent: Fraction, limit: Fraction?) -> Fraction {
  costs = @branch_costs(group)
  var total = Fraction.zero(), rerouted = Map<(Size, Size), Fraction>()
  for at, branch in group {
    if branch.parent is some(parent) {
      edit cost = rerouted.get_or_insert((branch.buyer, group[parent].skill), Fraction.zero())
      cost = cost.add(costs[at])
    } else {
      total = total.add(costs[at])
    }
  }

  var rise = unspent.div(total)
  if limit is some(most) { rise = fraction.least(rise, most) }
  for (charity, skill), cost in rerouted {
    rise = fraction.least(rise, @links.points(charity, skill).div(cost))
  }

  factor = rise.add(Fraction.whole(fraction.one()))
  for at, branch in group {
    @prices[branch.skill] = @prices[branch.skill].mul(factor)
    @links.spend_more(branch.buyer, branch.skill, costs[at].mul(rise))
  }

  for (charity, skill), cost in rerouted { @links.spend_less(charity, skill, cost.mul(rise)) }

  unspent.sub(total.mul(rise))
}

fn Auction.admit(edit self, newcomer: Size) {
  var unspent = @open_bidding(newcomer)
  while not unspent.is_zero() {
    group = @links.group_of(newcomer)
    nearest = @nearest_alternative(group)
    limit = nearest.map(found => found.rise())
    if nearest is some(found) and limit == Fraction.zero() {
      @links.add(found.charity, found.skill, Fraction.zero())
    } else {
      unspent = @raise(group, unspent, limit)
    }
  }
}

fn run(market: Market) -> Outcome {
  var auction = Auction {
    market,
    prices: List.filled(market.skills.size, Fraction.zero()),
    links: Links(market),
    ledger: proof_only(books.empty_ledger(market)),
  }

  for charity in 0..market.charities.size { auction.admit(charity) }
  auction.outcome()
}

// The auction's steps aren't proved, so every outcome is checked.
pub fn clear(market: Market) -> Outcome {
  claim clearing.clears(market, result)

  outcome = run(market)
  if not clearing.check(market, outcome) { panic("the auction's outcome doesn't clear the market") }
  outcome
}
