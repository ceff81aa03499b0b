// Finds the outcome that clears a market, by raising prices and rerouting spending.
//
// Charities join one at a time, and the market is cleared for those that have joined. A link from a
// charity to a skill holds the points that it spends there, and only leads to one of its best
// values. The links never form a cycle, so those that reach a newcomer form a tree, its *group*.
//
// The newcomer's points go into the market by raising all the group's prices in proportion, which
// keeps the group's skills tied with each other. A rise stops when
// - the newcomer's budget is spent, or
// - a charity has moved all its spending off a link, which is cut, so that the group shrinks, or
// - a skill outside becomes as good for a member, which links to it, so that the group grows.
//
// It ends because between two rises the group only grows, and because one set of links suits just
// one range of the newcomer's spending, which only goes up.
import big { Nat }
import ./clearing { Outcome }
import ./fraction { Fraction }
import ./links { Branch, Links }
import ./market { Market }

type Auction {
  market: read Market,
  prices: List<Fraction>,  // A price is 0 until a charity that wants the skill has joined.
  links: Links,
}

// A skill outside the group that a member would start to buy if the group's prices were multiplied
// by `times / over`.
type Alternative { charity: Size, skill: Size, times: Nat, over: Nat }

fn Alternative.rise(self) -> Fraction {
  Fraction(@times.checked_sub(@over) else panic("a member buys only its best values"), @over)
}

fn Auction.rating(self, charity: Size, skill: Size) -> Fraction {
  Fraction.whole(@market.charities[charity].ratings[skill])
}

fn Auction.cost_of_all_hours(self, skill: Size) -> Fraction {
  @prices[skill].mul(@market.skills[skill].hours)
}

// Gives the newcomer its first links, and returns the points that it has left. Skills that nobody
// wanted before are free, so it starts with those, at prices in proportion to its ratings.
fn Auction.open_bidding(edit self, newcomer: Size) -> Fraction {
  var free = List<Size>(), free_usefulness = Fraction.zero(), best: (Size, Fraction)? = none
  for skill, price in @prices {
    rating = @rating(newcomer, skill)
    if rating.is_zero() { continue }
    if price.is_zero() {
      free.push(skill)
      free_usefulness = free_usefulness.add(rating.mul(@market.skills[skill].hours))
    } else {
      points_per_use = price.div(rating)
      if best is some((_, least)) and not points_per_use.is_below(least) { continue }
      best = (skill, points_per_use)
    }
  }

  budget = @market.charities[newcomer].budget
  if free.is_empty() {
    (skill, _) = best else panic("every charity wants some skill")
    @links.add(newcomer, skill, Fraction.zero())
    return budget
  }

  var rate = budget.div(free_usefulness)
  if best is some((_, least)) and least.is_below(rate) { rate = least }
  for skill in free {
    @prices[skill] = rate.mul(@rating(newcomer, skill))
    @links.add(newcomer, skill, @cost_of_all_hours(skill))
  }

  budget.sub(rate.mul(free_usefulness))
}

// Returns the buyer of one skill that rates another the highest beside it, unless all rate that 0.
fn keenest_buyer(market: Market, buyers: [Size], bought: Size, other: Size) -> Size? {
  var keenest: Size? = none
  for buyer in buyers {
    ratings = market.charities[buyer].ratings
    if ratings[other].is_zero() { continue }
    if keenest is some(rival) {
      theirs = market.charities[rival].ratings
      if ratings[other].mul(theirs[bought]).compare(theirs[other].mul(ratings[bought])) <= 0 {
        continue
      }
    }

    keenest = buyer
  }

  keenest
}

// Returns the alternative that the smallest rise would reach. Most of the time is spent here, so
// the factors are compared without being put in lowest terms.
fn Auction.nearest_alternative(self, group: [Branch]) -> Alternative? {
  var is_inside = List.filled(@prices.size, false), nearest: Alternative? = none
  for branch in group { is_inside[branch.skill] = true }
  for branch in group {
    buyers = @links.buyers(branch.skill)
    paid = @prices[branch.skill]
    for skill, price in @prices {
      if is_inside[skill] { continue }
      charity = keenest_buyer(@market, buyers, branch.skill, skill) else continue
      ratings = @market.charities[charity].ratings
      times = price.numerator.mul(paid.denominator).mul(ratings[branch.skill])
      over = price.denominator.mul(paid.numerator).mul(ratings[skill])
      if nearest is some(other) and times.mul(other.over).compare(other.times.mul(over)) >= 0 {
        continue
      }

      nearest = Alternative { charity, skill, times, over }
    }
  }

  nearest
}

// Returns what each branch's skill costs, together with all the skills beyond it.
fn Auction.branch_costs(self, group: [Branch]) -> List<Fraction> {
  var costs = group.map(branch => @cost_of_all_hours(branch.skill))
  for at, branch in reverse group {
    if branch.parent is some(parent) { costs[parent] = costs[parent].add(costs[at]) }
  }

  costs
}

// Raises the group's prices by as much as it can, up to the share `limit`, and returns the points
// that the newcomer has left. Each branch's buyer pays for the whole of that branch's rise, out of
// what it was spending on the skill before it.
fn Auction.raise(edit self, group: [Branch], unspent: Fraction, limit: Fraction?) -> Fraction {
  costs = @branch_costs(group)
  var total = Fraction.zero(), rerouted = Map<(Size, Size), Fraction>()
  for at, branch in group {
    if branch.parent is some(parent) {
      edit cost = rerouted.get_or_insert((branch.buyer, group[parent].skill), Fraction.zero())
      cost = cost.add(costs[at])
    } else {
      total = total.add(costs[at])
    }
  }

  var rise = unspent.div(total)
  if limit is some(most) { rise = fraction.least(rise, most) }
  for (charity, skill), cost in rerouted {
    rise = fraction.least(rise, @links.points(charity, skill).div(cost))
  }

  factor = rise.add(Fraction.whole(fraction.one()))
  for at, branch in group {
    @prices[branch.skill] = @prices[branch.skill].mul(factor)
    @links.spend_more(branch.buyer, branch.skill, costs[at].mul(rise))
  }

  for (charity, skill), cost in rerouted { @links.spend_less(charity, skill, cost.mul(rise)) }

  unspent.sub(total.mul(rise))
}

fn Auction.admit(edit self, newcomer: Size) {
  var unspent = @open_bidding(newcomer)
  while not unspent.is_zero() {
    group = @links.group_of(newcomer)
    nearest = @nearest_alternative(group)
    limit = nearest.map(found => found.rise())
    if nearest is some(found) and limit == Fraction.zero() {
      @links.add(found.charity, found.skill, Fraction.zero())
    } else {
      unspent = @raise(group, unspent, limit)
    }
  }
}

fn Auction.outcome(self) -> Outcome {
  var numbers = copy @prices, purchases = List<(Size, Size, Fraction)>()
  for skill, price in @prices {
    invariant numbers.size == @prices.size + purchases.size and numbers[..@prices.size] == @prices
    invariant every at, purchase in purchases { numbers[@prices.size + at] == purchase.2 }

    for charity in @links.buyers(skill) {
      invariant numbers.size == @prices.size + purchases.size and numbers[..@prices.size] == @prices
      invariant every at, purchase in purchases { numbers[@prices.size + at] == purchase.2 }

      hours = @links.points(charity, skill).div(price)
      numbers.push(hours)
      purchases.push((charity, skill, hours))
    }
  }

  denominator = fraction.common_denominator(numbers)
  var hours = List.filled(@market.charities.size, List.filled(@prices.size, Nat.zero()))
  for (charity, skill, amount) in purchases {
    hours[charity][skill] = amount.numerator_over(denominator)
  }

  Outcome { denominator, prices: @prices.map(price => price.numerator_over(denominator)), hours }
}

fn run(market: Market) -> Outcome {
  var auction = Auction {
    market,
    prices: List.filled(market.skills.size, Fraction.zero()),
    links: Links(market),
  }

  for charity in 0..market.charities.size { auction.admit(charity) }
  auction.outcome()
}

// The auction's steps aren't proved, so every outcome is checked.
pub fn clear(market: Market) -> Outcome {
  claim clearing.clears(market, result)

  outcome = run(market)
  if not clearing.check(market, outcome) { panic("the auction's outcome doesn't clear the market") }
  outcome
}
