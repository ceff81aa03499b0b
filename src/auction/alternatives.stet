// Finds the skill outside a group that a rise would reach first.
part of auction

// A skill outside the group that a member, who now buys `bought`, would start to buy if the group's
// prices were multiplied by `times / over`.
type Alternative { charity: Size, bought: ProofOnly<Size>, skill: Size, times: Nat, over: Nat }

spec fn Auction.is_alternative(self, found: Alternative) -> Bool {
  (times, over) = (found.times.value(), found.over.value())
  0 < over <= times
    and ties_at(@market, @links, @ledger, found.charity, found.bought, found.skill, times, over)
}

// No buyer of one skill would prefer the other before the limit is reached. If there's no limit,
// they never would.
spec fn Auction.stays_until(self, limit: Alternative?, bought: Int, other: Int) -> Bool {
  every c in 0..@links.charities() {
    if @links.has(c, bought) {
      if limit is some(found) {
        stays_as_good(@market, @ledger, c, bought, other, found.times.value(), found.over.value())
      } else {
        rating(@market, c, other) == 0
      }
    }
  }
}

fn Alternative.rise(self) -> Fraction {
  proved require 0 < @over.value() <= @times.value()
  claim result.is_ratio(@times.value() - @over.value(), @over.value())

  Fraction(@times.checked_sub(@over) else panic("a member buys only its best values"), @over)
}

spec fn is_keenest(
  market: Market,
  buyers: [Size],
  bought: Int,
  other: Int,
  keenest: Size?,
) -> Bool {
  found = keenest else return every buyer in buyers { rating(market, buyer, other) == 0 }
  buyers.has(found) and rating(market, found, other) > 0 and every buyer in buyers {
    rating(market, buyer, other) * rating(market, found, bought)
      <= rating(market, found, other) * rating(market, buyer, bought)
  }
}

// Returns the buyer of one skill that rates another the highest beside it, unless all rate that 0.
fn keenest_buyer(market: Market, buyers: [Size], bought: Size, other: Size) -> Size? {
  proved require every buyer in buyers { rating(market, buyer, bought) > 0 }
  proved require other < market.skills.size
  claim is_keenest(market, buyers, bought, other, result)

  var keenest: Size? = none
  for done, buyer in buyers {
    invariant is_keenest(market, buyers[..done], bought, other, keenest)

    ratings = market.charities[buyer].ratings
    if ratings[other].is_zero() { continue }
    if keenest is some(rival) {
      theirs = market.charities[rival].ratings
      if ratings[other].mul(theirs[bought]).compare(theirs[other].mul(ratings[bought])) <= 0 {
        continue
      }
    }

    keenest = buyer
  }

  keenest
}

// Returns the point at which the first of a skill's buyers would turn to another skill.
fn Auction.alternative(self, buyers: [Size], bought: Size, skill: Size) -> Alternative? {
  proved require @is_sound() and bought < @prices.size and skill < @prices.size
  proved require @links.are_buyers(buyers, bought)
  claim @stays_until(result, bought, skill)
  claim if result is some(found) {
    @is_alternative(found) and found.bought == bought and found.skill == skill
  }

  charity = try keenest_buyer(@market, buyers, bought, skill)
  (paid, price, ratings) = (@prices[bought], @prices[skill], @market.charities[charity].ratings)
  times = price.numerator.mul(paid.denominator).mul(ratings[bought])
  over = price.denominator.mul(paid.numerator).mul(ratings[skill])
  proof @keenest_turns_first(buyers, charity, bought, skill, times.value(), over.value())
  Alternative { charity, bought: proof_only(bought), skill, times, over }
}

spec fn Auction.leads_out(self, group: [Branch], nearest: Alternative?) -> Bool {
  found = nearest else return true
  @is_alternative(found) and contains(group, found.bought) and not contains(group, found.skill)
}

// `stays_until` holds from the skill to each of the first `count` that's outside the group.
spec fn Auction.stays_inside(
  self,
  group: [Branch],
  limit: Alternative?,
  bought: Int,
  count: Int,
) -> Bool {
  every other in 0..count { contains(group, other) or @stays_until(limit, bought, other) }
}

spec fn Auction.is_nearest(self, group: [Branch], nearest: Alternative?, count: Int) -> Bool {
  count <= group.size
    and @leads_out(group, nearest)
    and every at in 0..count { @stays_inside(group, nearest, group[at].skill, @prices.size) }
}

// Returns the alternative that the smallest rise would reach. Most of the time is spent here, so
// the factors are compared without being put in lowest terms.
fn Auction.nearest_alternative(self, group: [Branch]) -> Alternative? {
  proved require @is_sound() and every branch in group { branch.skill < @prices.size }
  claim @is_nearest(group, result, group.size)

  var is_inside = List.filled(@prices.size, false), nearest: Alternative? = none
  for done, branch in group {
    invariant every skill, mark in is_inside {
      mark == any at in 0..done { group[at].skill == skill }
    }

    is_inside[branch.skill] = true
  }

  for done, branch in group {
    // It's the nearest for the buyers of the branches so far.
    invariant @is_nearest(group, nearest, done)

    buyers = @links.buyers(branch.skill)
    for skill in 0..@prices.size {
      invariant @is_nearest(group, nearest, done)
        and @stays_inside(group, nearest, branch.skill, skill)

      if is_inside[skill] { continue }
      found = @alternative(buyers, branch.skill, skill) else {
        proof @unwanted_sets_no_limit(nearest, branch.skill, skill)
        continue
      }

      if nearest is some(other)
          and found.times.mul(other.over).compare(other.times.mul(found.over)) >= 0 {
        proof @nearer_limit_holds(found, other, branch.skill, skill)
        continue
      }

      prove every s in 0..@prices.size {
        every t in 0..@prices.size {
          if @stays_until(nearest, s, t) { @stays_until(found, s, t) }
        }
      } by {
        if nearest is some(other) { @nearer_limit_holds(other, found, s, t) }
      }

      nearest = found
    }
  }

  nearest
}
