// Raises a group's prices, and reroutes its spending.
part of auction

// Raises the group's prices by as much as it can, up to the nearest alternative, and returns the
// points that the newcomer has left.
fn Auction.raise(
  edit self,
  newcomer: Size,
  group: [Branch],
  unspent: Fraction,
  nearest: Alternative?,
) -> Fraction {
  proved require @can_rise(newcomer, group)
    and @is_bidding(newcomer, unspent)
    and @is_nearest(group, nearest, group.size)
  proved require if nearest is some(found) { found.times.value() > found.over.value() }
  claim @is_bidding(newcomer, result)
  claim result.above() == 0 or @is_ahead_of(old self, newcomer)

  spec was = self
  costs = @branch_costs(newcomer, group)
  total = @total_cost(group, costs)
  rerouted = @rerouted(newcomer, group, costs)
  most = @highest_rise(newcomer, group, unspent, total, nearest)
  rise = @affordable_rise(newcomer, group, rerouted, most)
  proof @lower_rise_is_safe(newcomer, group, nearest, most, rise)
  @raise_by(newcomer, group, costs, rerouted, rise)
  spent = total.mul(rise)
  proof @follows_rise(was, newcomer, group, unspent, total, rise, spent)
  proof @rise_gets_ahead(was, newcomer, group, nearest, rerouted, most, rise)
  unspent.sub(spent)
}

spec fn Auction.can_rise(self, newcomer: Int, group: [Branch]) -> Bool {
  @matches_ledger() and is_ready(@market, @links, @ledger, newcomer, group)
}

spec fn are_costs(ledger: Ledger, point: Int, group: [Branch], costs: [Fraction]) -> Bool {
  costs.size == group.size
    and every at, cost in costs { cost.is_ratio(branch_cost(ledger, group, at), point) }
}

fn Auction.takings(self, skill: Size) -> Fraction {
  proved require @is_sound() and skill < @prices.size
  claim result.is_ratio(@ledger.takings(skill), @point())

  cost = @cost_of_all_hours(skill)
  proof cost.multiplies(
    @prices[skill],
    @ledger.price(skill),
    @ledger.scale,
    @market.skills[skill].hours,
    hours(@market, skill),
    unit(@market),
  )
  cost
}

// Returns what each branch's skill costs, together with all the skills beyond it.
fn Auction.branch_costs(self, newcomer: Size, group: [Branch]) -> List<Fraction> {
  proved require @can_rise(newcomer, group)
  claim are_costs(@ledger, @point(), group, result)

  proof bidding.group_costs_something(@market, @links, @ledger, newcomer, group)
  var costs = group.map(branch => @takings(branch.skill))
  for done, branch in reverse group {
    invariant every at, cost in costs {
      cost.is_ratio(cost_beyond(@ledger, group, at, done), @point())
    }

    parent = branch.parent else continue
    sum = costs[parent].add(costs[done])
    proof sum.adds(
      costs[parent],
      cost_beyond(@ledger, group, parent, done + 1),
      costs[done],
      branch_cost(@ledger, group, done),
      @point(),
    )
    costs[parent] = sum
  }

  prove every at in 0..group.size {
    cost_beyond(@ledger, group, at, 0) == branch_cost(@ledger, group, at)
  } by {
    no_child_comes_first(@links, newcomer, group, @ledger, at, 0)
  }

  costs
}

// Returns what all the group's skills cost.
fn Auction.total_cost(self, group: [Branch], costs: [Fraction]) -> Fraction {
  proved require @point() > 0 and are_costs(@ledger, @point(), group, costs)
  claim result.is_ratio(new_points(@ledger, group, group.size), @point())

  var total = Fraction.zero()
  for at, branch in group {
    if branch.parent is not none { continue }
    spec before = total
    total = total.add(costs[at])
    proof total.adds(
      before,
      new_points(@ledger, group, at),
      costs[at],
      branch_cost(@ledger, group, at),
      @point(),
    )
  }

  total
}

// For a link from a charity to a skill, the cost of the branches that it pays for out of that link.
type Rerouted = Map<(Size, Size), Fraction>

spec fn is_rerouted(
  links: Links,
  ledger: Ledger,
  point: Int,
  group: [Branch],
  count: Int,
  rerouted: Rerouted,
) -> Bool {
  (every link, cost in rerouted {
    links.has(link.0, link.1)
      and loss(ledger, group, count, link.0, link.1) > 0
      and cost.is_ratio(loss(ledger, group, count, link.0, link.1), point)
  })
    and every c in 0..links.charities() {
      every s in 0..links.skills() {
        rerouted.has((Size(c), Size(s))) or loss(ledger, group, count, c, s) == 0
      }
    }
}

fn Auction.rerouted(self, newcomer: Size, group: [Branch], costs: [Fraction]) -> Rerouted {
  proved require @can_rise(newcomer, group) and are_costs(@ledger, @point(), group, costs)
  claim is_rerouted(@links, @ledger, @point(), group, group.size, result)

  proof bidding.group_costs_something(@market, @links, @ledger, newcomer, group)
  var rerouted = Rerouted()
  for at, branch in group {
    invariant is_rerouted(@links, @ledger, @point(), group, at, rerouted)

    prove is_attached(@links, newcomer, group, at)
    parent = branch.parent else continue
    link = (branch.buyer, group[parent].skill)
    before = rerouted.get(link) else Fraction.zero()
    sum = before.add(costs[at])
    proof {
      branches_cost_something(@ledger, group, at, at + 1)
      sum.adds(
        before,
        loss(@ledger, group, at, link.0, link.1),
        costs[at],
        branch_cost(@ledger, group, at),
        @point(),
      )
    }

    rerouted[link] = sum
  }

  rerouted
}

// How many more points the newcomer has than a rise by this share costs, times a denominator.
spec fn Auction.points_to_spare(self, newcomer: Int, group: [Branch], rise: Fraction) -> Int {
  rise.below() * books.unspent(@market, @ledger, newcomer)
    - rise.above() * new_points(@ledger, group, group.size)
}

// How far a rise by this share stops short of the alternative, times a denominator.
spec fn Alternative.gap(self, rise: Fraction) -> Int {
  @times.value() * rise.below() - (rise.below() + rise.above()) * @over.value()
}

// The rise spends all the newcomer's points or reaches the alternative, and goes past neither.
spec fn Auction.is_highest_rise(
  self,
  newcomer: Int,
  group: [Branch],
  nearest: Alternative?,
  rise: Fraction,
) -> Bool {
  spare = @points_to_spare(newcomer, group, rise)
  rise.above() > 0
    and if nearest is some(found) { min(spare, found.gap(rise)) == 0 } else { spare == 0 }
}

// Returns the share by which the prices could rise if no link ran out of points.
fn Auction.highest_rise(
  self,
  newcomer: Size,
  group: [Branch],
  unspent: Fraction,
  total: Fraction,
  nearest: Alternative?,
) -> Fraction {
  proved require @can_rise(newcomer, group) and @is_bidding(newcomer, unspent)
  proved require total.is_ratio(new_points(@ledger, group, group.size), @point())
  proved require if nearest is some(found) { found.times.value() > found.over.value() > 0 }
  claim @is_highest_rise(newcomer, group, nearest, result)

  proof bidding.group_costs_something(@market, @links, @ledger, newcomer, group)
  all_in = unspent.div(total)
  proof @spends_all(newcomer, group, unspent, total, all_in)
  found = nearest else return all_in
  fraction.least(all_in, found.rise())
}

// How much more the link holds than a rise by this share would take from it, times a denominator.
spec fn margin(ledger: Ledger, group: [Branch], rise: Fraction, charity: Int, skill: Int) -> Int {
  rise.below() * ledger.paid(charity, skill)
    - rise.above() * loss(ledger, group, group.size, charity, skill)
}

// Returns the share at which a link that pays for branches of this cost would run out of points.
fn Auction.emptying_rise(
  self,
  newcomer: Size,
  group: [Branch],
  charity: Size,
  skill: Size,
  cost: Fraction,
) -> Fraction {
  spec lost = loss(@ledger, group, group.size, charity, skill)
  proved require @can_rise(newcomer, group) and @links.has(charity, skill)
  proved require lost > 0 and cost.is_ratio(lost, @point())
  claim result.above() > 0 and margin(@ledger, group, result, charity, skill) == 0
  claim every rise: Fraction {
    result.is_less(rise) or margin(@ledger, group, rise, charity, skill) >= 0
  }

  points = @links.points(charity, skill)
  emptying = points.div(cost)
  proof @empties_link(newcomer, group, charity, skill, points, cost, emptying)
  emptying
}

// Returns `most`, or else the smaller share at which some link would run out of points.
fn Auction.affordable_rise(
  self,
  newcomer: Size,
  group: [Branch],
  rerouted: Rerouted,
  most: Fraction,
) -> Fraction {
  proved require @can_rise(newcomer, group) and most.above() > 0
  proved require is_rerouted(@links, @ledger, @point(), group, group.size, rerouted)
  claim result.above() > 0 and not most.is_less(result)
  claim every link, _ in rerouted { margin(@ledger, group, result, link.0, link.1) >= 0 }
  claim result == most
    or any link, _ in rerouted { margin(@ledger, group, result, link.0, link.1) == 0 }

  var rise = copy most
  for (charity, skill), cost in rerouted {
    invariant every link, _ in rerouted {
      _rest.has(link) or margin(@ledger, group, rise, link.0, link.1) >= 0
    }

    // The rise is only ever lowered to one that empties a link.
    invariant rise == most
      or any link, _ in rerouted { margin(@ledger, group, rise, link.0, link.1) == 0 }

    emptying = @emptying_rise(newcomer, group, charity, skill, cost)
    if not emptying.is_below(rise) { continue }
    proof lower_rise_keeps_margins(@ledger, group, rerouted, most, rise, emptying)
    rise = emptying
  }

  rise
}

fn Auction.raise_prices(edit self, newcomer: Size, group: [Branch], rise: Fraction) {
  spec was = old @ledger
  spec above = rise.above()
  spec below = rise.below()
  proved require @can_rise(newcomer, group)
  claim @prices.size == (old @prices).size
  claim every s, price in @prices {
    price.is_ratio(was.price(s) * growth(group, s, above, below), was.scale * below)
  }

  proof bidding.group_costs_something(@market, @links, @ledger, newcomer, group)
  factor = rise.add(Fraction.whole(fraction.one()))
  prove factor.is_ratio(below + above, below)
  for done, branch in group {
    invariant every s, price in @prices {
      if any at in 0..done { group[at].skill == s } {
        price.is_ratio(was.price(s) * (below + above), was.scale * below)
      } else {
        price == (old @prices)[s]
      }
    }

    raised = @prices[branch.skill].mul(factor)
    proof raised.multiplies(
      @prices[branch.skill],
      was.price(branch.skill),
      was.scale,
      factor,
      below + above,
      below,
    )
    @prices[branch.skill] = raised
  }

  prove every s, price in @prices {
    contains(group, s) or price.is_ratio(was.price(s) * below, was.scale * below)
  } by {
    prove price.is_ratio(was.price(s), was.scale)
  }
}

// What a link holds once the first `count` branches have been paid for, and before any of that is
// taken from other links.
spec fn topped_up(
  ledger: Ledger,
  group: [Branch],
  count: Int,
  rise: Fraction,
  charity: Int,
  skill: Int,
) -> Int {
  rise.below() * ledger.paid(charity, skill)
    + rise.above() * gain(ledger, group, count, charity, skill)
}

spec fn are_topped_up(
  before: Links,
  ledger: Ledger,
  point: Int,
  group: [Branch],
  count: Int,
  rise: Fraction,
  after: Links,
) -> Bool {
  after.charities() == before.charities()
    and after.skills() == before.skills()
    and every c in 0..before.charities() {
      every s in 0..before.skills() {
        after.has(c, s) == before.has(c, s)
          and holds(after, c, s, topped_up(ledger, group, count, rise, c, s), point * rise.below())
      }
    }
}

fn Auction.pay_for_branches(edit self, group: [Branch], costs: [Fraction], rise: Fraction) {
  spec point = (old self).point()
  proved require are_costs(@ledger, point, group, costs)
    and every branch in group { @links.has(branch.buyer, branch.skill) }
  proved require are_topped_up(@links, @ledger, point, group, 0, rise, @links)
  claim are_topped_up(old @links, @ledger, point, group, group.size, rise, @links)

  for at, branch in group {
    invariant are_topped_up(old @links, @ledger, point, group, at, rise, @links)

    more = costs[at].mul(rise)
    spec (before, cost) = (@links, branch_cost(@ledger, group, at))
    spec held = topped_up(@ledger, group, at, rise, branch.buyer, branch.skill)
    prove @links.has(branch.buyer, branch.skill)
      and holds(@links, branch.buyer, branch.skill, held, point * rise.below())
    @links.spend_more(branch.buyer, branch.skill, more)
    proof more.multiplies(costs[at], cost, point, rise, rise.above(), rise.below())
    proof if before.amount(branch.buyer, branch.skill) is some(was)
        and @links.amount(branch.buyer, branch.skill) is some(now) {
      now.adds(was, held, more, cost * rise.above(), point * rise.below())
    }

    prove topped_up(@ledger, group, at + 1, rise, branch.buyer, branch.skill)
      == held + cost * rise.above()
    prove every c in 0..before.charities() {
      every s in 0..before.skills() {
        (c == branch.buyer and s == branch.skill)
          or topped_up(@ledger, group, at + 1, rise, c, s)
            == topped_up(@ledger, group, at, rise, c, s)
      }
    }
  }
}

// The link holds its margin, and is cut if that's 0.
spec fn is_drawn_on(
  links: Links,
  ledger: Ledger,
  point: Int,
  group: [Branch],
  rise: Fraction,
  charity: Int,
  skill: Int,
) -> Bool {
  left = margin(ledger, group, rise, charity, skill)
  links.has(charity, skill) == (left > 0)
    and holds(links, charity, skill, left, point * rise.below())
}

fn Auction.draw_on_sources(
  edit self,
  group: ProofOnly<List<Branch>>,
  rerouted: Rerouted,
  rise: Fraction,
) {
  spec point = (old self).point()
  proved require is_rerouted(@links, @ledger, point, group, group.size, rerouted)
  proved require every link, _ in rerouted {
    margin(@ledger, group, rise, link.0, link.1) >= 0
      and holds(
        @links,
        link.0,
        link.1,
        rise.below() * @ledger.paid(link.0, link.1),
        point * rise.below(),
      )
  }

  claim @links.charities() == (old @links).charities() and @links.skills() == (old @links).skills()
  claim every c in 0..@links.charities() {
    every s in 0..@links.skills() {
      if rerouted.has((Size(c), Size(s))) {
        is_drawn_on(@links, @ledger, point, group, rise, c, s)
      } else {
        @links.amount(c, s) == (old @links).amount(c, s)
      }
    }
  }

  for (charity, skill), cost in rerouted {
    invariant @links.charities() == (old @links).charities()
      and @links.skills() == (old @links).skills()
    invariant every c in 0..@links.charities() {
      every s in 0..@links.skills() {
        if rerouted.has((Size(c), Size(s))) and not _rest.has((Size(c), Size(s))) {
          is_drawn_on(@links, @ledger, point, group, rise, c, s)
        } else {
          @links.amount(c, s) == (old @links).amount(c, s)
        }
      }
    }

    less = cost.mul(rise)
    spec (held, lost) = (
      rise.below() * @ledger.paid(charity, skill),
      loss(@ledger, group, group.size, charity, skill),
    )
    spec (before, finer) = (@links, point * rise.below())
    proof less.multiplies(cost, lost, point, rise, rise.above(), rise.below())
    prove @links.has(charity, skill)
      and holds(@links, charity, skill, held, finer)
      and held >= lost * rise.above()
    proof if before.amount(charity, skill) is some(was) {
      fraction.compares(was, held, finer, less, lost * rise.above(), finer)
    }

    @links.spend_less(charity, skill, less)
    proof if before.amount(charity, skill) is some(was)
        and @links.amount(charity, skill) is some(now) {
      now.subtracts(was, held, less, lost * rise.above(), finer)
      now.has_sign_of(held - lost * rise.above(), finer)
    }

    prove is_drawn_on(@links, @ledger, point, group, rise, charity, skill)
  }
}

// Each branch's buyer pays for the whole of that branch's rise, out of what it was spending on the
// skill before it.
fn Auction.raise_by(
  edit self,
  newcomer: Size,
  group: [Branch],
  costs: [Fraction],
  rerouted: Rerouted,
  rise: Fraction,
) {
  spec above = rise.above()
  spec below = rise.below()
  proved require @can_rise(newcomer, group) and are_costs(@ledger, @point(), group, costs)
  proved require is_rerouted(@links, @ledger, @point(), group, group.size, rerouted)
  proved require every link, _ in rerouted { margin(@ledger, group, rise, link.0, link.1) >= 0 }
  proved require above > 0 and stay_best(@market, @links, @ledger, group, below + above, below)
  claim @matches_ledger()
    and is_rise(@market, old @links, old @ledger, @links, @ledger, group, above, below)

  spec was = self
  proof @starts_topped_up(group, rise)
  @raise_prices(newcomer, group, rise)
  @pay_for_branches(group, costs, rise)
  spec paid = @links
  proof was.sources_are_untouched(newcomer, group, rerouted, rise, paid)
  @draw_on_sources(proof_only(group), rerouted, rise)
  proof was.links_follow_rise(newcomer, group, rerouted, rise, paid, @links)
  @ledger = proof_only(was.ledger.raised(group, above, below))
}
