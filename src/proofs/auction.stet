// Lemmas that tie the auction's fractions to its ledger.
part of auction

proof fn Auction.compare_buys(self, newcomer: Int, best: Buy?, buy: Buy) {
  spec (price, rated) = (@ledger.price(buy.skill), rating(@market, newcomer, buy.skill))

  require @is_sound(),
    buy.skill < @prices.size,
    is_best_buy(@market, @ledger, newcomer, buy.skill, best)
  require price > 0, rated > 0, buy.points_per_use.is_ratio(price, @ledger.scale * rated)

  claim if best is some(other) and not buy.points_per_use.is_less(other.points_per_use) {
    is_best_buy(@market, @ledger, newcomer, buy.skill + 1, best)
  } else {
    is_best_buy(@market, @ledger, newcomer, buy.skill + 1, buy)
  }

  if best is some(other) {
    (other_price, other_rated) =
      (@ledger.price(other.skill), rating(@market, newcomer, other.skill))
    fraction.compares(
      buy.points_per_use,
      price,
      @ledger.scale * rated,
      other.points_per_use,
      other_price,
      @ledger.scale * other_rated,
    )
  }
}

proof fn finer_units(
  links: Links,
  charity: Int,
  skill: Int,
  paid: Int,
  scale: Int,
  unit: Int,
  finer: Int,
) {
  require holds(links, charity, skill, paid, scale * unit), finer > 0
  claim holds(links, charity, skill, finer * paid, (scale * finer) * unit)
}

proof fn Auction.rate_is_fair(
  self,
  newcomer: Int,
  best: Buy?,
  affordable: Fraction,
  rate: Fraction,
) {
  require @is_sound(),
    is_best_buy(@market, @ledger, newcomer, @prices.size, best),
    affordable.above() > 0
  require if best is some(buy) {
    (rate == affordable or rate == buy.points_per_use) and not buy.points_per_use.is_less(rate)
  } else {
    rate == affordable
  }

  claim is_fair_rate(@market, @ledger, newcomer, rate.above(), rate.below())

  if best is some(buy) {
    (price, rated) = (@ledger.price(buy.skill), rating(@market, newcomer, buy.skill))
    buy.points_per_use.has_sign_of(price, @ledger.scale * rated)
  }
}

proof fn Auction.rate_is_affordable(
  self,
  newcomer: Int,
  usefulness: Fraction,
  affordable: Fraction,
  rate: Fraction,
) {
  spec whole = books.budget(@market, newcomer)
  spec units = free_usefulness(@market, @ledger, newcomer, @prices.size)

  require 0 <= newcomer < @market.charities.size, @is_free_usefulness(newcomer, usefulness)
  require affordable.is_quotient(@market.charities[newcomer].budget, usefulness)
  require not affordable.is_less(rate)

  claim rate.above() * units <= whole * rate.below()

  budget = @market.charities[newcomer].budget
  affordable.divides_alike(budget, whole, usefulness, units, unit(@market))
}

// If no skill that it wants is free, the newcomer starts with an empty link to its best buy.
proof fn Auction.first_link_opens(
  self,
  after: Links,
  newcomer: Int,
  usefulness: Fraction,
  buy: Buy,
) {
  require @is_cleared_for(newcomer), 0 <= newcomer < @market.charities.size
  require @is_free_usefulness(newcomer, usefulness), usefulness.above() == 0
  require is_best_buy(@market, @ledger, newcomer, @prices.size, buy)
  require after.differs_only_at(@links, newcomer, buy.skill), after.has(newcomer, buy.skill)
  claim is_bidding(@market, after, @ledger, newcomer) and @ledger.paid(newcomer, buy.skill) == 0
  claim @market.charities[newcomer].budget.is_ratio(
    books.unspent(@market, @ledger, newcomer),
    @point(),
  )

  usefulness.has_sign_of(free_usefulness(@market, @ledger, newcomer, @prices.size), unit(@market))
  bidding.first_link_keeps_books(@market, @links, after, @ledger, newcomer, buy.skill)
}

// Once the newcomer has taken the free skills, the books balance but for the rest of its budget.
proof fn Auction.follows_opening(
  self,
  was: Auction,
  newcomer: Int,
  usefulness: Fraction,
  rate: Fraction,
  spent: Fraction,
) {
  require was.is_cleared_for(newcomer), 0 <= newcomer < was.market.charities.size
  require was.is_free_usefulness(newcomer, usefulness), usefulness.above() > 0
  require was.is_opening_rate(newcomer, rate), spent.is_product(rate, usefulness)
  require identical(@market, was.market), @matches_ledger()
  require @ledger == opened(@market, was.ledger, newcomer, rate.above(), rate.below())
  require takes_free_skills(@market, was.links, was.ledger, @links, newcomer, was.prices.size)
  claim @is_bidding_after(newcomer, @market.charities[newcomer].budget, spent)

  (above, below) = (rate.above(), rate.below())
  units = free_usefulness(@market, was.ledger, newcomer, was.prices.size)
  (budget, whole) = (@market.charities[newcomer].budget, books.budget(@market, newcomer))
  usefulness.has_sign_of(units, unit(@market))
  bidding.opening_keeps_books(@market, was.links, was.ledger, @links, newcomer, above, below)
  spent.multiplies(rate, above, below, usefulness, units, unit(@market))
  (had, paid) = (whole * below * was.ledger.scale, above * units * was.ledger.scale)
  prove @point() == was.ledger.scale * below * unit(@market)
  budget.restate(whole, unit(@market), had, @point())
  mul_monotonic(above * units, whole * below, was.ledger.scale)
  @pays(newcomer, budget, had, spent, paid)
}

// The newcomer can pay `spent` out of `funds`, and the books balance but for what it then has left.
spec fn Auction.is_bidding_after(self, newcomer: Int, funds: Fraction, spent: Fraction) -> Bool {
  not funds.is_less(spent) and every rest: Fraction {
    if rest.is_difference(funds, spent) { @is_bidding(newcomer, rest) }
  }
}

proof fn Auction.pays(self, newcomer: Int, funds: Fraction, had: Int, spent: Fraction, paid: Int) {
  require @matches_ledger(), is_bidding(@market, @links, @ledger, newcomer)
  require funds.is_ratio(had, @point()), spent.is_ratio(paid, @point())
  require books.unspent(@market, @ledger, newcomer) == had - paid, paid <= had
  claim @is_bidding_after(newcomer, funds, spent)

  prove every rest: Fraction {
    if rest.is_difference(funds, spent) { rest.is_ratio(had - paid, @point()) }
  } by {
    rest.subtracts(funds, had, spent, paid, @point())
  }
}

proof fn Auction.keenest_turns_first(
  self,
  buyers: [Size],
  charity: Size,
  bought: Size,
  skill: Size,
  times: Int,
  over: Int,
) {
  require @is_sound(),
    bought < @prices.size,
    skill < @prices.size,
    @links.are_buyers(buyers, bought)
  require is_keenest(@market, buyers, bought, skill, charity)
  require times
    == @prices[skill].above() * @prices[bought].below() * rating(@market, charity, bought)
  require over == @prices[skill].below() * @prices[bought].above() * rating(@market, charity, skill)
  claim 0 < over <= times and ties_at(@market, @links, @ledger, charity, bought, skill, times, over)
  claim every c in 0..@links.charities() {
    if @links.has(c, bought) {
      stays_as_good(@market, @ledger, c, bought, skill, times, over)
    }
  }

  (paid, price) = (@ledger.price(bought), @ledger.price(skill))
  (u, v) = (rating(@market, charity, bought), rating(@market, charity, skill))
  prove is_fair(@market, @links, @ledger, charity, bought)
    and is_as_good(@market, @ledger, charity, bought, skill)
  @prices[bought].has_sign_of(paid, @ledger.scale)
  @prices[skill].has_sign_of(price, @ledger.scale)
  in_proportion(@prices[bought], paid, @prices[skill], price, @ledger.scale)
  prove over > 0 and times >= 0
  prove v * paid * times == u * price * over
  lemmas.ratios_are_ordered(times, over, u * price, v * paid, 1, 1)
  prove every c in 0..@links.charities() {
    if @links.has(c, bought) {
      stays_as_good(@market, @ledger, c, bought, skill, times, over)
    }
  } by {
    prove buyers.has(Size(c)) and rating(@market, c, skill) * u <= v * rating(@market, c, bought)
    lemmas.ratios_are_ordered(
      price * over,
      paid * times,
      v,
      u,
      rating(@market, c, skill),
      rating(@market, c, bought),
    )
  }
}

proof fn in_proportion(a: Fraction, x: Int, b: Fraction, y: Int, scale: Int) {
  require a.is_ratio(x, scale), b.is_ratio(y, scale)
  claim x * (b.above() * a.below()) == y * (b.below() * a.above())
}

proof fn Auction.unwanted_sets_no_limit(self, limit: Alternative?, bought: Int, other: Int) {
  require @is_sound(), 0 <= other < @prices.size, @stays_until(none, bought, other)
  claim @stays_until(limit, bought, other)
}

proof fn Auction.nearer_limit_holds(
  self,
  far: Alternative,
  near: Alternative,
  bought: Int,
  other: Int,
) {
  spec (times, over) = (near.times.value(), near.over.value())

  require @is_sound(), 0 <= bought < @prices.size, @stays_until(far, bought, other)
  require far.over.value() > 0, times * far.over.value() <= far.times.value() * over

  claim @stays_until(near, bought, other)
}
