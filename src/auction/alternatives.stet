// Finds the skill outside a group that a rise would reach first.
part of auction

// A skill outside the group that a member, who now buys `bought`, would start to buy if the group's
// prices were multiplied by `times / over`.
type Alternative { charity: Size, bought: ProofOnly<Size>, skill: Size, times: Nat, over: Nat }

spec fn Auction.is_alternative(self, found: Alternative) -> Bool {
  (times, over) = (found.times.value(), found.over.value())
  0 < over <= times
    and ties_at(@market, @links, @ledger, found.charity, found.bought, found.skill, times, over)
}

// No buyer of one skill would prefer the other before the limit is reached. If there's no limit,
// they never would.
spec fn Auction.stays_until(self, limit: Alternative?, bought: Int, other: Int) -> Bool {
  every c in 0..@links.charities() {
    if @links.has(c, bought) {
      if limit is some(found) {
        stays_as_good(@market, @ledger, c, bought, other, found.times.value(), found.over.value())
      } else {
        rating(@market, c, other) == 0
      }
    }
  }
}

fn Alternative.rise(self) -> Fraction {
  proved require 0 < @over.value() <= @times.value()
  claim result.is_ratio(@times.value() - @over.value(), @over.value())

  Fraction(@times.checked_sub(@over) else panic("a member buys only its best values"), @over)
}

spec fn is_keenest(
  market: Market,
  buyers: [Size],
  bought: Int,
  other: Int,
  keenest: Size?,
) -> Bool {
  found = keenest else return every buyer in buyers { rating(market, buyer, other) == 0 }
  buyers.has(found) and rating(market, found, other) > 0 and every buyer in buyers {
    rating(market, buyer, other) * rating(market, found, bought)
      <= rating(market, found, other) * rating(market, buyer, bought)
  }
}

// Returns the buyer of one skill that rates another the highest beside it, unless all rate that 0.
fn keenest_buyer(market: Market, buyers: [Size], bought: Size, other: Size) -> Size? {
  proved require every buyer in buyers { rating(market, buyer, bought) > 0 }
  proved require other < market.skills.size
  claim is_keenest(market, buyers, bought, other, result)

  var keenest: Size? = none
  for done, buyer in buyers {
    invariant is_keenest(market, buyers[..done], bought, other, keenest)

    ratings = market.charities[buyer].ratings
    if ratings[other].is_zero() { continue }
    if keenest is some(rival) {
      theirs = market.charities[rival].ratings
      if ratings[other].mul(theirs[bought]).compare(theirs[other].mul(ratings[bought])) <= 0 {
        continue
      }

      prove every earlier in buyers[..done] {
        rating(market, earlier, other) * rating(market, buyer, bought)
          <= rating(market, buyer, other) * rating(market, earlier, bought)
      } by {
        lemmas.ratios_are_ordered(
          rating(market, buyer, other),
          rating(market, buyer, bought),
          rating(market, rival, other),
          rating(market, rival, bought),
          rating(market, earlier, other),
          rating(market, earlier, bought),
        )
      }
    }

    keenest = buyer
  }

  keenest
}

// Returns the point at which the first of a skill's buyers would turn to another skill.
fn Auction.alternative(self, buyers: [Size], bought: Size, skill: Size) -> Alternative? {
  proved require @is_sound() and bought < @prices.size and skill < @prices.size
  proved require @links.are_buyers(buyers, bought)
  claim @stays_until(result, bought, skill)
  claim if result is some(found) {
    @is_alternative(found) and found.bought == bought and found.skill == skill
  }

  prove every buyer in buyers { rating(@market, buyer, bought) > 0 } by {
    prove is_fair(@market, @links, @ledger, buyer, bought)
  }

  charity = try keenest_buyer(@market, buyers, bought, skill)
  (paid, price, ratings) = (@prices[bought], @prices[skill], @market.charities[charity].ratings)
  times = price.numerator.mul(paid.denominator).mul(ratings[bought])
  over = price.denominator.mul(paid.numerator).mul(ratings[skill])
  proof @keenest_turns_first(buyers, charity, bought, skill, times.value(), over.value())
  Alternative { charity, bought: proof_only(bought), skill, times, over }
}

proof fn Auction.keenest_turns_first(
  self,
  buyers: [Size],
  charity: Size,
  bought: Size,
  skill: Size,
  times: Int,
  over: Int,
) {
  require @is_sound(),
    bought < @prices.size,
    skill < @prices.size,
    @links.are_buyers(buyers, bought)
  require is_keenest(@market, buyers, bought, skill, charity)
  require times
    == @prices[skill].above() * @prices[bought].below() * rating(@market, charity, bought)
  require over == @prices[skill].below() * @prices[bought].above() * rating(@market, charity, skill)
  claim 0 < over <= times and ties_at(@market, @links, @ledger, charity, bought, skill, times, over)
  claim every c in 0..@links.charities() {
    if @links.has(c, bought) {
      stays_as_good(@market, @ledger, c, bought, skill, times, over)
    }
  }

  (paid, price) = (@ledger.price(bought), @ledger.price(skill))
  (u, v) = (rating(@market, charity, bought), rating(@market, charity, skill))
  prove is_fair(@market, @links, @ledger, charity, bought)
    and is_as_good(@market, @ledger, charity, bought, skill)
  @prices[bought].has_sign_of(paid, @ledger.scale)
  @prices[skill].has_sign_of(price, @ledger.scale)
  in_proportion(@prices[bought], paid, @prices[skill], price, @ledger.scale)
  prove over > 0 and times >= 0
  prove v * paid * times == u * price * over
  lemmas.ratios_are_ordered(times, over, u * price, v * paid, 1, 1)
  prove every c in 0..@links.charities() {
    if @links.has(c, bought) {
      stays_as_good(@market, @ledger, c, bought, skill, times, over)
    }
  } by {
    prove buyers.has(Size(c)) and rating(@market, c, skill) * u <= v * rating(@market, c, bought)
    lemmas.ratios_are_ordered(
      price * over,
      paid * times,
      v,
      u,
      rating(@market, c, skill),
      rating(@market, c, bought),
    )
  }
}

proof fn in_proportion(a: Fraction, x: Int, b: Fraction, y: Int, scale: Int) {
  require a.is_ratio(x, scale), b.is_ratio(y, scale)
  claim x * (b.above() * a.below()) == y * (b.below() * a.above())

  prove (x * (b.above() * a.below())) * scale == (y * (b.below() * a.above())) * scale
}

spec fn Auction.leads_out(self, group: [Branch], nearest: Alternative?) -> Bool {
  found = nearest else return true
  @is_alternative(found) and contains(group, found.bought) and not contains(group, found.skill)
}

// `stays_until` holds from the skill to each of the first `count` that's outside the group.
spec fn Auction.stays_inside(
  self,
  group: [Branch],
  limit: Alternative?,
  bought: Int,
  count: Int,
) -> Bool {
  every other in 0..count { contains(group, other) or @stays_until(limit, bought, other) }
}

spec fn Auction.is_nearest(self, group: [Branch], nearest: Alternative?, count: Int) -> Bool {
  count <= group.size
    and @leads_out(group, nearest)
    and every at in 0..count { @stays_inside(group, nearest, group[at].skill, @prices.size) }
}

// Returns the alternative that the smallest rise would reach. Most of the time is spent here, so
// the factors are compared without being put in lowest terms.
fn Auction.nearest_alternative(self, group: [Branch]) -> Alternative? {
  proved require @is_sound() and every branch in group { branch.skill < @prices.size }
  claim @is_nearest(group, result, group.size)

  var is_inside = List.filled(@prices.size, false), nearest: Alternative? = none
  for done, branch in group {
    invariant is_inside.size == @prices.size
    invariant every skill, mark in is_inside {
      mark == any at in 0..done { group[at].skill == skill }
    }

    is_inside[branch.skill] = true
  }

  for done, branch in group {
    invariant @is_nearest(group, nearest, done)

    buyers = @links.buyers(branch.skill)
    for skill in 0..@prices.size {
      invariant @is_nearest(group, nearest, done)
        and @stays_inside(group, nearest, branch.skill, skill)

      if is_inside[skill] { continue }
      found = @alternative(buyers, branch.skill, skill) else {
        proof @unwanted_sets_no_limit(nearest, branch.skill, skill)
        continue
      }

      if nearest is some(other)
          and found.times.mul(other.over).compare(other.times.mul(found.over)) >= 0 {
        proof @nearer_limit_holds(found, other, branch.skill, skill)
        continue
      }

      prove every s in 0..@prices.size {
        every t in 0..@prices.size {
          if @stays_until(nearest, s, t) { @stays_until(found, s, t) }
        }
      } by {
        if nearest is some(other) {
          @nearer_limit_holds(other, found, s, t)
        } else {
          @unwanted_sets_no_limit(found, s, t)
        }
      }

      nearest = found
    }
  }

  nearest
}

proof fn Auction.unwanted_sets_no_limit(self, limit: Alternative?, bought: Int, other: Int) {
  require @is_sound(), 0 <= other < @prices.size, @stays_until(none, bought, other)
  claim @stays_until(limit, bought, other)

  prove is_paid_for(@market, @ledger, other)
}

proof fn Auction.nearer_limit_holds(
  self,
  far: Alternative,
  near: Alternative,
  bought: Int,
  other: Int,
) {
  spec (times, over) = (near.times.value(), near.over.value())

  require @is_sound(), 0 <= bought < @prices.size, @stays_until(far, bought, other)
  require far.over.value() > 0, times * far.over.value() <= far.times.value() * over

  claim @stays_until(near, bought, other)

  prove is_paid_for(@market, @ledger, bought)
  prove every c in 0..@links.charities() {
    if @links.has(c, bought) {
      stays_as_good(@market, @ledger, c, bought, other, times, over)
    }
  } by {
    prove stays_as_good(@market, @ledger, c, bought, other, far.times.value(), far.over.value())
    lemmas.ratios_are_ordered(
      rating(@market, c, bought) * @ledger.price(other),
      rating(@market, c, other) * @ledger.price(bought),
      far.times.value(),
      far.over.value(),
      times,
      over,
    )
  }
}

// A rise by the share `above / below` that doesn't pass the nearest alternative is safe.
proof fn Auction.rise_is_safe(
  self,
  group: [Branch],
  nearest: Alternative?,
  above: Int,
  below: Int,
) {
  require @is_sound(), @is_nearest(group, nearest, group.size), below > 0
  require if nearest is some(found) {
    (below + above) * found.over.value() <= found.times.value() * below
  }

  claim stay_best(@market, @links, @ledger, group, below + above, below)

  prove every c in 0..@links.charities() {
    every s in 0..@links.skills() {
      every t in 0..@links.skills() {
        if @links.has(c, s) and contains(group, s) and not contains(group, t) {
          stays_as_good(@market, @ledger, c, s, t, below + above, below)
        }
      }
    }
  } by {
    prove @stays_until(nearest, s, t)
      and is_paid_for(@market, @ledger, s)
      and is_paid_for(@market, @ledger, t)
    if nearest is some(found) {
      prove stays_as_good(@market, @ledger, c, s, t, found.times.value(), found.over.value())
      lemmas.ratios_are_ordered(
        rating(@market, c, s) * @ledger.price(t),
        rating(@market, c, t) * @ledger.price(s),
        found.times.value(),
        found.over.value(),
        below + above,
        below,
      )
    }
  }
}
