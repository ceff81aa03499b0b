// A newcomer's first links.
part of auction

// Gives the newcomer its first links, and returns the points that it has left. Skills that nobody
// wanted before are free, so it starts with those, at prices in proportion to its ratings.
fn Auction.open_bidding(edit self, newcomer: Size) -> Fraction {
  proved require @is_cleared_for(newcomer) and newcomer < @market.charities.size
  claim @is_bidding(newcomer, result)

  spec was = self
  (free, usefulness) = @free_skills(newcomer)
  best = @best_buy(newcomer)
  budget = @market.charities[newcomer].budget
  if usefulness.is_zero() {
    buy = best else panic("every charity wants some skill")
    @links.add(newcomer, buy.skill, Fraction.zero())
    proof was.first_link_opens(@links, newcomer, usefulness, buy)
    return budget
  }

  rate = @opening_rate(newcomer, usefulness, best)
  @take_free_skills(newcomer, free, rate)
  spent = rate.mul(usefulness)
  proof @follows_opening(was, newcomer, usefulness, rate, spent)
  budget.sub(spent)
}

fn Auction.rating(self, charity: Size, skill: Size) -> Fraction {
  claim result.is_ratio(rating(@market, charity, skill), 1)

  Fraction.whole(@market.charities[charity].ratings[skill])
}

// The newcomer wants the skill, and nobody did before.
fn Auction.is_free(self, newcomer: Size, skill: Size) -> Bool {
  proved require @matches_ledger() and skill < @prices.size
  claim result == is_free(@market, @ledger, newcomer, skill)

  @prices[skill].is_zero() and not @market.charities[newcomer].ratings[skill].is_zero()
}

spec fn Auction.is_free_usefulness(self, newcomer: Int, usefulness: Fraction) -> Bool {
  usefulness.is_ratio(free_usefulness(@market, @ledger, newcomer, @prices.size), unit(@market))
}

// Returns the free skills, and the usefulness of all their hours.
fn Auction.free_skills(self, newcomer: Size) -> (List<Bool>, Fraction) {
  proved require @is_sound() and newcomer < @market.charities.size
  claim marks_free_skills(@market, @ledger, newcomer, result.0) and result.0.size == @prices.size
  claim @is_free_usefulness(newcomer, result.1)

  var marks = List<Bool>(), total = Fraction.zero()
  for at, skill in @market.skills {
    invariant marks.size == at and marks_free_skills(@market, @ledger, newcomer, marks)

    marks.push(@is_free(newcomer, at))
    if not marks[at] { continue }
    rated = @rating(newcomer, at)
    usefulness = rated.mul(skill.hours)
    spec before = total
    total = total.add(usefulness)
    proof {
      total.adds(
        before,
        free_usefulness(@market, @ledger, newcomer, at),
        usefulness,
        bidding.free_use(@market, @ledger, newcomer, at),
        unit(@market),
      )
    }
  }

  (marks, total)
}

spec fn marks_free_skills(market: Market, ledger: Ledger, newcomer: Int, marks: [Bool]) -> Bool {
  every skill, mark in marks { mark == is_free(market, ledger, newcomer, skill) }
}

type Buy { skill: Size, points_per_use: Fraction }

// It's the best value among those of the first `count` skills that have a price, if any is wanted.
spec fn is_best_buy(market: Market, ledger: Ledger, newcomer: Int, count: Int, best: Buy?) -> Bool {
  buy = best
    else return every s in 0..count { ledger.price(s) == 0 or rating(market, newcomer, s) == 0 }
  buy.skill < count
    and ledger.price(buy.skill) > 0
    and rating(market, newcomer, buy.skill) > 0
    and buy.points_per_use.is_ratio(
      ledger.price(buy.skill),
      ledger.scale * rating(market, newcomer, buy.skill),
    )
    and every s in 0..count {
      ledger.price(s) == 0 or is_as_good(market, ledger, newcomer, buy.skill, s)
    }
}

fn Auction.best_buy(self, newcomer: Size) -> Buy? {
  proved require @is_sound() and newcomer < @market.charities.size
  claim is_best_buy(@market, @ledger, newcomer, @prices.size, result)

  var best: Buy? = none
  for skill, price in @prices {
    invariant is_best_buy(@market, @ledger, newcomer, skill, best)

    rated = @rating(newcomer, skill)
    proof price.has_sign_of(@ledger.price(skill), @ledger.scale)
    if rated.is_zero() or price.is_zero() { continue }
    buy = Buy { skill, points_per_use: price.div(rated) }
    proof buy.points_per_use.divides(
      price,
      @ledger.price(skill),
      @ledger.scale,
      rated,
      rating(@market, newcomer, skill),
      1,
    )
    proof @compare_buys(newcomer, best, buy)
    if best is some(other) and not buy.points_per_use.is_below(other.points_per_use) { continue }
    best = buy
  }

  best
}

// Sells the newcomer all of each free skill, at `rate` points for each unit of usefulness.
fn Auction.take_free_skills(edit self, newcomer: Size, free: [Bool], rate: Fraction) {
  spec now = opened(old @market, old @ledger, newcomer, rate.above(), rate.below())
  proved require @is_cleared_for(newcomer) and newcomer < @market.charities.size
  proved require marks_free_skills(@market, @ledger, newcomer, free) and free.size == @prices.size
  claim @matches_ledger() and @ledger == now
  claim takes_free_skills(@market, old @links, old @ledger, @links, newcomer, free.size)

  for skill, is_taken in free {
    invariant @prices.size == free.size
      and takes_free_skills(@market, old @links, @ledger, @links, newcomer, skill)
    invariant every s, price in @prices {
      if s < skill and free[s] {
        price.is_ratio(now.price(s), now.scale)
      } else {
        price == (old @prices)[s]
      }
    }

    invariant every c in 0..@links.charities() {
      every s in 0..@links.skills() {
        if c == newcomer and s < skill and free[s] {
          holds(@links, c, s, now.paid(c, s), books.point(@market, now))
        } else {
          @links.amount(c, s) == (old @links).amount(c, s)
        }
      }
    }

    if not is_taken { continue }
    rated = @rating(newcomer, skill)
    @prices[skill] = rate.mul(rated)
    cost = @cost_of_all_hours(skill)
    proof {
      @prices[skill].multiplies(
        rate,
        rate.above() * @ledger.scale,
        now.scale,
        rated,
        rating(@market, newcomer, skill),
        1,
      )
      cost.multiplies(
        @prices[skill],
        now.price(skill),
        now.scale,
        @market.skills[skill].hours,
        hours(@market, skill),
        unit(@market),
      )
      prove now.paid(newcomer, skill) == now.price(skill) * hours(@market, skill)
    }

    spec before = @links
    @links.add(newcomer, skill, cost)
    proof bidding.linking_a_lone_skill_makes_no_cycle(before, @links, newcomer, skill)
  }

  prove every s, price in @prices { price.is_ratio(now.price(s), now.scale) } by {
    prove (old @prices)[s].is_ratio(@ledger.price(s), @ledger.scale)
  }

  prove every c in 0..@links.charities() {
    every s in 0..@links.skills() {
      holds(@links, c, s, now.paid(c, s), books.point(@market, now))
    }
  } by {
    finer_units(old @links, c, s, @ledger.paid(c, s), @ledger.scale, unit(@market), rate.below())
  }

  @ledger = proof_only(now)
}

// At this rate, the free skills are among the newcomer's best values, and within its budget.
spec fn Auction.is_opening_rate(self, newcomer: Int, rate: Fraction) -> Bool {
  is_fair_rate(@market, @ledger, newcomer, rate.above(), rate.below())
    and rate.above() * free_usefulness(@market, @ledger, newcomer, @prices.size)
      <= books.budget(@market, newcomer) * rate.below()
}

// Returns the points for each unit of usefulness at which the free skills take the whole budget, or
// else the lower rate at which they tie with the best buy.
fn Auction.opening_rate(self, newcomer: Size, usefulness: Fraction, best: Buy?) -> Fraction {
  proved require @is_sound() and newcomer < @market.charities.size
  proved require @is_free_usefulness(newcomer, usefulness) and usefulness.above() > 0
  proved require is_best_buy(@market, @ledger, newcomer, @prices.size, best)
  claim @is_opening_rate(newcomer, result)

  affordable = @market.charities[newcomer].budget.div(usefulness)
  rate = if best is some(buy) {
    fraction.least(affordable, buy.points_per_use)
  } else {
    copy affordable
  }

  proof @rate_is_fair(newcomer, best, affordable, rate)
  proof @rate_is_affordable(newcomer, usefulness, affordable, rate)
  rate
}
