// Each kind of step in an auction keeps its books, and gets closer to the end. All of this is for
// proofs.
import ./books {
  all_links_are_used, budget, hours, is_as_good, is_best, is_bidding, is_cleared, is_fair,
  is_paid_for, is_sound, stays_as_good, unspent,
}
import ../clearing { rating }
import ./forest {
  Side, contains, is_attached, is_bridge, is_closed, is_forest, is_group, is_on_no_cycle, is_within,
  leads_away, reaches,
}
import ./ledger {
  Ledger, all_cost_something, gain, growth, is_raised, is_rerouted_by, loss, new_points,
  outlay_after_rise, rise_takes_new_points, takings_after_rise, who_gains_and_loses,
}
import ../links { Branch, Links }
import ../market { Market }
import ./progress { all_surpluses }

// ## Opening the bidding

// The newcomer wants it, and nobody did before.
pub spec fn is_free(market: Market, ledger: Ledger, newcomer: Int, skill: Int) -> Bool {
  rating(market, newcomer, skill) > 0 and ledger.price(skill) == 0
}

pub spec fn free_use(market: Market, ledger: Ledger, newcomer: Int, skill: Int) -> Int {
  claim result >= 0 and (result > 0) == is_free(market, ledger, newcomer, skill)

  if is_free(market, ledger, newcomer, skill) {
    rating(market, newcomer, skill) * hours(market, skill)
  } else {
    0
  }
}

// The usefulness of all the hours of the free ones among the first `count` skills.
pub spec fn free_usefulness(market: Market, ledger: Ledger, newcomer: Int, count: Int) -> Int {
  claim result >= 0 and (result > 0) == any s in 0..count { is_free(market, ledger, newcomer, s) }
  claim result == range_list(0, count).sum(s => free_use(market, ledger, newcomer, s))

  if count <= 0 { return 0 }
  free_usefulness(market, ledger, newcomer, count - 1)
    + free_use(market, ledger, newcomer, count - 1)
}

// The newcomer takes each free skill at `above / below` points for each unit of usefulness.
pub spec fn opening_price(
  market: Market,
  ledger: Ledger,
  newcomer: Int,
  above: Int,
  below: Int,
  skill: Int,
) -> Int {
  if is_free(market, ledger, newcomer, skill) {
    (above * ledger.scale) * rating(market, newcomer, skill)
  } else {
    below * ledger.price(skill)
  }
}

pub spec fn opening_paid(
  market: Market,
  ledger: Ledger,
  newcomer: Int,
  above: Int,
  below: Int,
  charity: Int,
  skill: Int,
) -> Int {
  if charity == newcomer {
    (above * ledger.scale) * free_use(market, ledger, newcomer, skill)
  } else {
    below * ledger.paid(charity, skill)
  }
}

pub spec fn opened(
  market: Market,
  ledger: Ledger,
  newcomer: Int,
  above: Int,
  below: Int,
) -> Ledger {
  opaque

  claim result.scale == ledger.scale * below
  claim result.prices.size == market.skills.size and result.spending.size == market.charities.size
  claim every s in 0..market.skills.size {
    result.price(s) == opening_price(market, ledger, newcomer, above, below, s)
  }

  claim every c in 0..market.charities.size {
    every s in 0..market.skills.size {
      result.paid(c, s) == opening_paid(market, ledger, newcomer, above, below, c, s)
    }
  }

  skills = range_list(0, market.skills.size)
  Ledger {
    scale: ledger.scale * below,
    prices: skills.map(s => opening_price(market, ledger, newcomer, above, below, s)),
    spending: range_list(0, market.charities.size)
      .map(c => skills.map(s => opening_paid(market, ledger, newcomer, above, below, c, s))),
  }
}

// No skill that has a price is cheaper for the newcomer than that rate.
pub spec fn is_fair_rate(
  market: Market,
  ledger: Ledger,
  newcomer: Int,
  above: Int,
  below: Int,
) -> Bool {
  above > 0 and below > 0 and every s in 0..market.skills.size {
    ledger.price(s) == 0
      or (above * ledger.scale) * rating(market, newcomer, s) <= below * ledger.price(s)
  }
}

// The links have gained just those from the newcomer to the free ones among the first `count`
// skills.
pub spec fn takes_free_skills(
  market: Market,
  before: Links,
  ledger: Ledger,
  after: Links,
  newcomer: Int,
  count: Int,
) -> Bool {
  is_forest(after)
    and after.charities() == before.charities()
    and after.skills() == before.skills()
    and every c in 0..before.charities() {
      every s in 0..before.skills() {
        after.has(c, s)
          == (before.has(c, s)
            or (c == newcomer and s < count and is_free(market, ledger, newcomer, s)))
      }
    }
}

pub proof fn opening_keeps_books(
  market: Market,
  before: Links,
  was: Ledger,
  after: Links,
  newcomer: Int,
  above: Int,
  below: Int,
) {
  spec now = opened(market, was, newcomer, above, below)
  spec usefulness = free_usefulness(market, was, newcomer, market.skills.size)

  require is_cleared(market, before, was, newcomer),
    0 <= newcomer < market.charities.size,
    usefulness > 0
  require is_fair_rate(market, was, newcomer, above, below)
  require takes_free_skills(market, before, was, after, newcomer, market.skills.size)

  claim is_bidding(market, after, now, newcomer)
  claim unspent(market, now, newcomer)
    == (budget(market, newcomer) * below - above * usefulness) * was.scale

  skills = range_list(0, market.skills.size)
  prove every s in 0..after.skills() { is_paid_for(market, now, s) } by {
    opened_skill(market, before, was, newcomer, above, below, s)
  }

  prove every c in 0..after.charities() {
    every s in 0..after.skills() {
      is_fair(market, after, now, c, s) and (not after.has(c, s) or now.paid(c, s) > 0)
    }
  } by {
    opened_link(market, before, was, after, newcomer, above, below, c, s)
  }

  prove every c in 0..newcomer { unspent(market, now, c) == 0 } by {
    sum_scaled(skills, below, s => was.paid(c, s), s => now.paid(c, s))
    prove unspent(market, was, c) == 0
  }

  sum_scaled(
    skills,
    above * was.scale,
    s => free_use(market, was, newcomer, s),
    s => now.paid(newcomer, s),
  )
  prove is_sound(market, after, now) and all_links_are_used(after, now)
  if skills.find_where(s => is_free(market, was, newcomer, s)) is some(free) {
    prove after.has(newcomer, free)
  }
}

proof fn opened_skill(
  market: Market,
  links: Links,
  was: Ledger,
  newcomer: Int,
  above: Int,
  below: Int,
  skill: Int,
) {
  spec now = opened(market, was, newcomer, above, below)

  require is_cleared(market, links, was, newcomer), 0 <= newcomer < market.charities.size
  require above > 0, below > 0, 0 <= skill < market.skills.size

  claim is_paid_for(market, now, skill)

  charities = range_list(0, market.charities.size)
  prove is_paid_for(market, was, skill) and is_fair(market, links, was, newcomer, skill)
  sum_scaled(charities, below, c => was.paid(c, skill), c => below * was.paid(c, skill))
  sum_differs_at(charities, newcomer, c => now.paid(c, skill), c => below * was.paid(c, skill))
  prove now.takings(skill)
    == below * was.takings(skill) + (above * was.scale) * free_use(market, was, newcomer, skill)
}

proof fn opened_link(
  market: Market,
  before: Links,
  was: Ledger,
  after: Links,
  newcomer: Int,
  above: Int,
  below: Int,
  charity: Int,
  skill: Int,
) {
  spec now = opened(market, was, newcomer, above, below)

  require is_cleared(market, before, was, newcomer),
    is_fair_rate(market, was, newcomer, above, below)
  require takes_free_skills(market, before, was, after, newcomer, market.skills.size)
  require 0 <= charity < market.charities.size, 0 <= skill < market.skills.size

  claim is_fair(market, after, now, charity, skill)
    and (not after.has(charity, skill) or now.paid(charity, skill) > 0)

  prove is_fair(market, before, was, charity, skill) and above * was.scale > 0
  if before.has(charity, skill) {
    prove every other in 0..market.skills.size {
      is_as_good(market, now, charity, skill, other)
    } by {
      prove is_as_good(market, was, charity, skill, other)
        and now.price(other) >= below * was.price(other)
      stays_in_order(
        rating(market, charity, skill),
        rating(market, charity, other),
        was.price(skill),
        was.price(other),
        below,
        now.price(other),
      )
    }
  } else if after.has(charity, skill) {
    prove every other in 0..market.skills.size {
      is_as_good(market, now, charity, skill, other)
    } by {
      mul_monotonic(
        (above * was.scale) * rating(market, charity, other),
        now.price(other),
        rating(market, charity, skill),
      )
    }
  }
}

// Skills a and b are rated `u` and `v`. If a was as good, it still is when b's price grows no less.
proof fn stays_in_order(u: Int, v: Int, pa: Int, pb: Int, factor: Int, next_pb: Int) {
  require u >= 0, factor >= 0, v * pa <= u * pb, next_pb >= factor * pb
  claim v * (factor * pa) <= u * next_pb
}

pub proof fn linking_a_lone_skill_makes_no_cycle(
  before: Links,
  after: Links,
  charity: Int,
  skill: Int,
) {
  require is_forest(before),
    after.differs_only_at(before, charity, skill),
    0 <= skill < before.skills()
  require every c in 0..before.charities() { not before.has(c, skill) }
  claim is_forest(after)

  alone = Side { charities: [], skills: range_list(0, before.skills()).map(s => s == skill) }
  forest.joining_makes_no_cycle(before, after, charity, skill, alone)
}

// ## Adding a link that holds no points

proof fn empty_link_is_sound(
  market: Market,
  before: Links,
  after: Links,
  ledger: Ledger,
  charity: Int,
  skill: Int,
  closed: Side,
) {
  require is_sound(market, before, ledger),
    after.differs_only_at(before, charity, skill),
    after.has(charity, skill)
  require is_closed(before, closed),
    closed.separates(charity, skill),
    is_best(market, ledger, charity, skill)
  claim is_sound(market, after, ledger) and is_within(before, after)
  claim not before.has(charity, skill) and ledger.paid(charity, skill) == 0

  forest.joining_makes_no_cycle(before, after, charity, skill, closed)
}

pub proof fn first_link_keeps_books(
  market: Market,
  before: Links,
  after: Links,
  ledger: Ledger,
  newcomer: Int,
  skill: Int,
) {
  require is_cleared(market, before, ledger, newcomer), is_best(market, ledger, newcomer, skill)
  require after.differs_only_at(before, newcomer, skill), after.has(newcomer, skill)
  claim is_bidding(market, after, ledger, newcomer) and ledger.paid(newcomer, skill) == 0
  claim unspent(market, ledger, newcomer) == budget(market, newcomer) * ledger.scale

  alone = Side { charities: range_list(0, before.charities()).map(c => c == newcomer), skills: [] }
  empty_link_is_sound(market, before, after, ledger, newcomer, skill, alone)
  books.no_link_means_no_outlay(market, before, ledger, newcomer)
  prove leads_away(after, newcomer, newcomer, skill)
}

// The charity is linked to `bought`, and would find the other skill just as good if the price of
// `bought` were multiplied by `times / over`.
pub spec fn ties_at(
  market: Market,
  links: Links,
  ledger: Ledger,
  charity: Int,
  bought: Int,
  other: Int,
  times: Int,
  over: Int,
) -> Bool {
  links.has(charity, bought)
    and rating(market, charity, other) > 0
    and rating(market, charity, other) * ledger.price(bought) * times
      == rating(market, charity, bought) * ledger.price(other) * over
}

pub spec fn unreached(links: Links, newcomer: Int) -> Int {
  claim result >= 0

  range_list(0, links.skills()).sum(s => if reaches(links, newcomer, s) { 0 } else { 1 })
}

pub proof fn new_link_keeps_books(
  market: Market,
  before: Links,
  after: Links,
  ledger: Ledger,
  newcomer: Int,
  group: [Branch],
  charity: Int,
  bought: Int,
  skill: Int,
) {
  require is_bidding(market, before, ledger, newcomer), unspent(market, ledger, newcomer) > 0
  require is_group(before, newcomer, group), contains(group, bought), not contains(group, skill)
  require ties_at(market, before, ledger, charity, bought, skill, 1, 1)
  require after.differs_only_at(before, charity, skill), after.has(charity, skill)
  claim is_bidding(market, after, ledger, newcomer) and ledger.paid(charity, skill) == 0
  claim unreached(after, newcomer) < unreached(before, newcomer)

  tie_is_best(market, before, ledger, charity, bought, skill)
  forest.group_is_closed(before, newcomer, group)
  forest.group_is_what_is_reached(before, newcomer, group)
  empty_link_is_sound(
    market,
    before,
    after,
    ledger,
    charity,
    skill,
    forest.side_of(before, newcomer, group),
  )
  forest.more_links_reach_more(before, after, newcomer)
  forest.new_link_leads_away(before, after, newcomer, charity, bought, skill)
  prove range_list(0, before.skills())[skill] == skill
}

proof fn tie_is_best(
  market: Market,
  links: Links,
  ledger: Ledger,
  charity: Int,
  bought: Int,
  skill: Int,
) {
  require is_sound(market, links, ledger),
    ties_at(market, links, ledger, charity, bought, skill, 1, 1)
  claim is_best(market, ledger, charity, skill)

  books.wanted_skill_has_a_price(market, links, ledger, charity, bought, skill)
}

// ## Raising the group's prices

// No member would rather buy outside the group, if its prices were multiplied by `times / over`.
pub spec fn stay_best(
  market: Market,
  links: Links,
  ledger: Ledger,
  group: [Branch],
  times: Int,
  over: Int,
) -> Bool {
  every c in 0..links.charities() {
    every s in 0..links.skills() {
      every other in 0..links.skills() {
        if links.has(c, s) and contains(group, s) and not contains(group, other) {
          stays_as_good(market, ledger, c, s, other, times, over)
        }
      }
    }
  }
}

// What a rise starts from.
pub spec fn is_ready(
  market: Market,
  links: Links,
  ledger: Ledger,
  newcomer: Int,
  group: [Branch],
) -> Bool {
  is_bidding(market, links, ledger, newcomer)
    and unspent(market, ledger, newcomer) > 0
    and is_group(links, newcomer, group)
}

pub proof fn group_costs_something(
  market: Market,
  links: Links,
  ledger: Ledger,
  newcomer: Int,
  group: [Branch],
) {
  require is_ready(market, links, ledger, newcomer, group)
  claim all_cost_something(ledger, group) and new_points(ledger, group, group.size) > 0
  claim every branch in group {
    links.has(branch.buyer, branch.skill) and ledger.price(branch.skill) > 0
  }

  prove every at, branch in group {
    links.has(branch.buyer, branch.skill)
      and ledger.price(branch.skill) > 0
      and ledger.takings(branch.skill) > 0
  } by {
    prove is_attached(links, newcomer, group, at)
  }

  rise_takes_new_points(ledger, group, group.size)
}

// A rise only takes points from links that have some, and adds to every link that has none.
pub proof fn moves_on_link(
  market: Market,
  links: Links,
  ledger: Ledger,
  newcomer: Int,
  group: [Branch],
  charity: Int,
  skill: Int,
) {
  spec (more, less) = (
    gain(ledger, group, group.size, charity, skill),
    loss(ledger, group, group.size, charity, skill),
  )

  require is_ready(market, links, ledger, newcomer, group)

  claim more >= 0 and less >= 0 and (more == 0 or less == 0)
  claim if more > 0 or less > 0 { links.has(charity, skill) }
  claim if less > 0 { charity != newcomer and ledger.paid(charity, skill) > 0 }
  claim if links.has(charity, skill) and ledger.paid(charity, skill) == 0 { more > 0 }

  group_costs_something(market, links, ledger, newcomer, group)
  who_gains_and_loses(ledger, group, group.size, charity, skill)

  if links.has(charity, skill) {
    prove is_fair(market, links, ledger, charity, skill)
    if ledger.paid(charity, skill) == 0 {
      forest.outward_link_is_a_branch(links, newcomer, group, charity, skill)
    }
  }
}

// A rise by `above / below` takes no more from the link than it holds, and cuts it if it takes all.
pub spec fn is_cut_if_emptied(
  before: Links,
  ledger: Ledger,
  after: Links,
  group: [Branch],
  above: Int,
  below: Int,
  charity: Int,
  skill: Int,
) -> Bool {
  less = loss(ledger, group, group.size, charity, skill)
  if less > 0 {
    above * less <= below * ledger.paid(charity, skill)
      and after.has(charity, skill) == (above * less < below * ledger.paid(charity, skill))
  } else {
    after.has(charity, skill) == before.has(charity, skill)
  }
}

pub spec fn is_rise(
  market: Market,
  before: Links,
  was: Ledger,
  after: Links,
  now: Ledger,
  group: [Branch],
  above: Int,
  below: Int,
) -> Bool {
  above > 0
    and below > 0
    and is_raised(was, now, group, above, below)
    and stay_best(market, before, was, group, below + above, below)
    and after.charities() == before.charities()
    and after.skills() == before.skills()
    and every c in 0..before.charities() {
      every s in 0..before.skills() {
        is_cut_if_emptied(before, was, after, group, above, below, c, s)
      }
    }
}

pub proof fn rise_keeps_books(
  market: Market,
  before: Links,
  was: Ledger,
  after: Links,
  now: Ledger,
  newcomer: Int,
  group: [Branch],
  above: Int,
  below: Int,
) {
  require is_ready(market, before, was, newcomer, group),
    is_rise(market, before, was, after, now, group, above, below)
  claim is_bidding(market, after, now, newcomer) and is_within(after, before)
  claim unspent(market, now, newcomer)
    == below * unspent(market, was, newcomer) - above * new_points(was, group, group.size)

  prove every c in 0..after.charities() {
    every s in 0..after.skills() {
      is_fair(market, after, now, c, s)
        and if after.has(c, s) {
          before.has(c, s) and now.paid(c, s) > 0
        } else {
          c != newcomer or not before.has(c, s)
        }
    }
  } by {
    raised_link(market, before, was, after, now, newcomer, group, above, below, c, s)
  }

  forest.cutting_makes_no_cycle(before, after)
  prove every s in 0..after.skills() { is_paid_for(market, now, s) } by {
    takings_after_rise(before, newcomer, group, was, now, above, below, s)
  }

  prove every c in 0..newcomer { unspent(market, now, c) == 0 } by {
    outlay_after_rise(before, newcomer, group, was, now, above, below, c)
  }

  outlay_after_rise(before, newcomer, group, was, now, above, below, newcomer)
}

proof fn raised_link(
  market: Market,
  before: Links,
  was: Ledger,
  after: Links,
  now: Ledger,
  newcomer: Int,
  group: [Branch],
  above: Int,
  below: Int,
  charity: Int,
  skill: Int,
) {
  require is_ready(market, before, was, newcomer, group),
    is_rise(market, before, was, after, now, group, above, below)
  require 0 <= charity < before.charities(), 0 <= skill < before.skills()
  claim is_fair(market, after, now, charity, skill)
  claim if after.has(charity, skill) {
    before.has(charity, skill) and now.paid(charity, skill) > 0
  } else {
    charity != newcomer or not before.has(charity, skill)
  }

  moves_on_link(market, before, was, newcomer, group, charity, skill)
  prove is_fair(market, before, was, charity, skill)
    and is_cut_if_emptied(before, was, after, group, above, below, charity, skill)
  prove now.paid(charity, skill)
    == below * was.paid(charity, skill)
      + above * gain(was, group, group.size, charity, skill)
      - above * loss(was, group, group.size, charity, skill)
  if before.has(charity, skill) {
    prove now.price(skill) == was.price(skill) * growth(group, skill, above, below)
      and now.price(skill) > 0
    prove every other in 0..market.skills.size {
      is_as_good(market, now, charity, skill, other)
    } by {
      prove now.price(other) == was.price(other) * growth(group, other, above, below)
    }
  }
}

pub proof fn rise_makes_progress(
  market: Market,
  before: Links,
  was: Ledger,
  after: Links,
  now: Ledger,
  newcomer: Int,
  group: [Branch],
  above: Int,
  below: Int,
) {
  require is_ready(market, before, was, newcomer, group),
    is_rise(market, before, was, after, now, group, above, below)
  claim all_surpluses(now, newcomer) <= all_surpluses(was, newcomer)
  claim is_within(before, after) or all_surpluses(now, newcomer) < all_surpluses(was, newcomer)

  rise_is_no_cheaper(market, before, was, now, newcomer, group, above, below)
  progress.no_surplus_is_gained(
    was,
    now,
    newcomer,
    below,
    before.charities(),
    before.skills(),
    0,
    0,
  )
  rise_keeps_books(market, before, was, after, now, newcomer, group, above, below)
  prove every c in 0..before.charities() {
    every s in 0..before.skills() {
      if before.has(c, s) and not after.has(c, s) {
        all_surpluses(now, newcomer) < all_surpluses(was, newcomer)
      }
    }
  } by {
    group_costs_something(market, before, was, newcomer, group)
    who_gains_and_loses(was, group, group.size, c, s)
    prove every at in 0..group.size {
      if is_rerouted_by(group, at, c, s) {
        all_surpluses(now, newcomer) < all_surpluses(was, newcomer)
      }
    } by {
      cut_makes_progress(market, before, was, after, now, newcomer, group, above, below, at, c, s)
    }
  }
}

proof fn rise_is_no_cheaper(
  market: Market,
  links: Links,
  was: Ledger,
  now: Ledger,
  newcomer: Int,
  group: [Branch],
  above: Int,
  below: Int,
) {
  require is_ready(market, links, was, newcomer, group),
    is_raised(was, now, group, above, below),
    above > 0,
    below > 0
  claim progress.is_no_cheaper(was, now, newcomer, below)
  claim every branch in group {
    now.takings(branch.skill) > below * was.takings(branch.skill)
  }

  group_costs_something(market, links, was, newcomer, group)
  prove every c in 0..links.charities() {
    c == newcomer or now.outlay(c) == below * was.outlay(c)
  } by {
    outlay_after_rise(links, newcomer, group, was, now, above, below, c)
  }

  prove every s in 0..links.skills() { now.takings(s) >= below * was.takings(s) } by {
    takings_after_rise(links, newcomer, group, was, now, above, below, s)
  }

  prove every branch in group {
    now.takings(branch.skill) > below * was.takings(branch.skill)
  } by {
    takings_after_rise(links, newcomer, group, was, now, above, below, branch.skill)
  }
}

// The cut link had the branch's skill on one side and its source on the other, and both got dearer.
proof fn cut_makes_progress(
  market: Market,
  before: Links,
  was: Ledger,
  after: Links,
  now: Ledger,
  newcomer: Int,
  group: [Branch],
  above: Int,
  below: Int,
  at: Int,
  charity: Int,
  skill: Int,
) {
  require is_ready(market, before, was, newcomer, group),
    is_raised(was, now, group, above, below),
    above > 0,
    below > 0
  require is_sound(market, after, now), is_within(after, before)
  require is_rerouted_by(group, at, charity, skill), not after.has(charity, skill)
  claim all_surpluses(now, newcomer) < all_surpluses(was, newcomer)

  rise_is_no_cheaper(market, before, was, now, newcomer, group, above, below)
  prove is_attached(before, newcomer, group, at) and is_on_no_cycle(before, charity, skill)
  prove every side: Side {
    if is_bridge(before, side, charity, skill) {
      all_surpluses(now, newcomer) < all_surpluses(was, newcomer)
    }
  } by {
    far = if side.separates(newcomer, skill) { skill } else { group[at].skill }
    progress.a_cut_loses_a_surplus(was, now, newcomer, below, side, far)
  }
}

// A member of the newcomer's group finds a skill outside just as good, so a link comes next.
pub spec fn has_tie(market: Market, links: Links, ledger: Ledger, newcomer: Int) -> Bool {
  any c in 0..links.charities() {
    any s in 0..links.skills() {
      any other in 0..links.skills() {
        reaches(links, newcomer, s)
          and not reaches(links, newcomer, other)
          and ties_at(market, links, ledger, c, s, other, 1, 1)
      }
    }
  }
}

pub proof fn room_to_rise_means_no_tie(
  market: Market,
  links: Links,
  ledger: Ledger,
  newcomer: Int,
  group: [Branch],
  times: Int,
  over: Int,
) {
  require is_ready(market, links, ledger, newcomer, group),
    stay_best(market, links, ledger, group, times, over),
    times > over
  claim not has_tie(market, links, ledger, newcomer)

  forest.group_is_what_is_reached(links, newcomer, group)
  prove every c in 0..links.charities() {
    every s in 0..links.skills() {
      every other in 0..links.skills() {
        if contains(group, s) and not contains(group, other) {
          not ties_at(market, links, ledger, c, s, other, 1, 1)
        }
      }
    }
  } by {
    prove is_fair(market, links, ledger, c, s)
      and stays_as_good(market, ledger, c, s, other, times, over)
    prove rating(market, c, other) * ledger.price(s) > 0
  }
}

pub proof fn full_rise_makes_a_tie(
  market: Market,
  before: Links,
  was: Ledger,
  after: Links,
  now: Ledger,
  newcomer: Int,
  group: [Branch],
  above: Int,
  below: Int,
  charity: Int,
  bought: Int,
  skill: Int,
) {
  require is_ready(market, before, was, newcomer, group), is_raised(was, now, group, above, below)
  require is_within(before, after),
    is_within(after, before),
    contains(group, bought),
    not contains(group, skill)
  require ties_at(market, before, was, charity, bought, skill, below + above, below)
  claim has_tie(market, after, now, newcomer)
    and unreached(after, newcomer) == unreached(before, newcomer)

  forest.group_is_what_is_reached(before, newcomer, group)
  forest.more_links_reach_more(before, after, newcomer)
  forest.more_links_reach_more(after, before, newcomer)
  prove now.price(bought) == was.price(bought) * (below + above)
    and now.price(skill) == was.price(skill) * below
}
