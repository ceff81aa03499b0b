// Lemmas for the steps of a rise, in auction/rising.stet.
part of auction

proof fn Auction.spends_all(
  self,
  newcomer: Int,
  group: [Branch],
  unspent: Fraction,
  total: Fraction,
  all_in: Fraction,
) {
  spec left = books.unspent(@market, @ledger, newcomer)
  spec needed = new_points(@ledger, group, group.size)

  require left > 0, unspent.is_ratio(left, @point()), total.is_ratio(needed, @point())
  require all_in.is_quotient(unspent, total)

  claim all_in.is_ratio(left, needed) and all_in.above() > 0

  all_in.divides_alike(unspent, left, total, needed, @point())
  all_in.has_sign_of(left, needed)
}

proof fn Auction.empties_link(
  self,
  newcomer: Int,
  group: [Branch],
  charity: Int,
  skill: Int,
  points: Fraction,
  cost: Fraction,
  emptying: Fraction,
) {
  spec (paid, lost) =
    (@ledger.paid(charity, skill), loss(@ledger, group, group.size, charity, skill))

  require @can_rise(newcomer, group), lost > 0, emptying.is_quotient(points, cost)
  require points.is_ratio(paid, @point()), cost.is_ratio(lost, @point())

  claim emptying.above() > 0 and margin(@ledger, group, emptying, charity, skill) == 0
  claim every rise: Fraction {
    emptying.is_less(rise) or margin(@ledger, group, rise, charity, skill) >= 0
  }

  bidding.moves_on_link(@market, @links, @ledger, newcomer, group, charity, skill)
  emptying.divides_alike(points, paid, cost, lost, @point())
  emptying.has_sign_of(paid, lost)
}

proof fn lower_rise_keeps_margins(
  ledger: Ledger,
  group: [Branch],
  rerouted: Rerouted,
  most: Fraction,
  rise: Fraction,
  lower: Fraction,
) {
  require not most.is_less(rise), lower.is_less(rise)
  require every link, _ in rerouted { loss(ledger, group, group.size, link.0, link.1) > 0 }
  claim not most.is_less(lower)
  claim every link, _ in rerouted {
    if margin(ledger, group, rise, link.0, link.1) >= 0 {
      margin(ledger, group, lower, link.0, link.1) >= 0
    }
  } by {
    (paid, lost) = (ledger.paid(link.0, link.1), loss(ledger, group, group.size, link.0, link.1))
    lemmas.ratios_are_ordered(paid, lost, rise.above(), rise.below(), lower.above(), lower.below())
  }

  lemmas.ratios_are_ordered(
    most.above(),
    most.below(),
    rise.above(),
    rise.below(),
    lower.above(),
    lower.below(),
  )
}

// A rise by the share `above / below` that doesn't pass the nearest alternative is safe.
proof fn Auction.rise_is_safe(
  self,
  group: [Branch],
  nearest: Alternative?,
  above: Int,
  below: Int,
) {
  require @is_sound(), @is_nearest(group, nearest, group.size), below > 0
  require if nearest is some(found) {
    (below + above) * found.over.value() <= found.times.value() * below
  }

  claim stay_best(@market, @links, @ledger, group, below + above, below)

  prove every c in 0..@links.charities() {
    every s in 0..@links.skills() {
      every t in 0..@links.skills() {
        if @links.has(c, s) and contains(group, s) and not contains(group, t) {
          stays_as_good(@market, @ledger, c, s, t, below + above, below)
        }
      }
    }
  }
}

proof fn Auction.lower_rise_is_safe(
  self,
  newcomer: Int,
  group: [Branch],
  nearest: Alternative?,
  most: Fraction,
  rise: Fraction,
) {
  spec (above, below) = (rise.above(), rise.below())

  require @can_rise(newcomer, group), @is_nearest(group, nearest, group.size)
  require @is_highest_rise(newcomer, group, nearest, most), not most.is_less(rise)

  claim @points_to_spare(newcomer, group, rise) >= 0
  claim stay_best(@market, @links, @ledger, group, below + above, below)

  bidding.group_costs_something(@market, @links, @ledger, newcomer, group)
  (left, needed) =
    (books.unspent(@market, @ledger, newcomer), new_points(@ledger, group, group.size))
  lemmas.ratios_are_ordered(left, needed, most.above(), most.below(), above, below)

  @rise_is_safe(group, nearest, above, below)
}

proof fn Auction.starts_topped_up(self, group: [Branch], rise: Fraction) {
  require @matches_ledger()
  claim are_topped_up(@links, @ledger, @point(), group, 0, rise, @links)

  prove every c in 0..@links.charities() {
    every s in 0..@links.skills() {
      holds(@links, c, s, topped_up(@ledger, group, 0, rise, c, s), @point() * rise.below())
    }
  } by {
    finer_units(@links, c, s, @ledger.paid(c, s), @ledger.scale, unit(@market), rise.below())
  }
}

// Paying for the branches adds nothing to a link that they'll be paid for out of.
proof fn Auction.sources_are_untouched(
  self,
  newcomer: Int,
  group: [Branch],
  rerouted: Rerouted,
  rise: Fraction,
  paid: Links,
) {
  spec (below, finer) = (rise.below(), @point() * rise.below())

  require @can_rise(newcomer, group)
  require is_rerouted(@links, @ledger, @point(), group, group.size, rerouted)
  require are_topped_up(@links, @ledger, @point(), group, group.size, rise, paid)

  claim every link, _ in rerouted {
    paid.has(link.0, link.1)
      and holds(paid, link.0, link.1, below * @ledger.paid(link.0, link.1), finer)
  } by {
    (c, s) = link
    bidding.moves_on_link(@market, @links, @ledger, newcomer, group, c, s)
    prove holds(paid, c, s, topped_up(@ledger, group, group.size, rise, c, s), finer)
  }
}

// Once they've been topped up and drawn on, the links hold just what the raised ledger says.
proof fn Auction.links_follow_rise(
  self,
  newcomer: Int,
  group: [Branch],
  rerouted: Rerouted,
  rise: Fraction,
  paid: Links,
  after: Links,
) {
  spec (above, below) = (rise.above(), rise.below())
  spec now = @ledger.raised(group, above, below)

  require @can_rise(newcomer, group), above > 0
  require is_rerouted(@links, @ledger, @point(), group, group.size, rerouted)
  require every link, _ in rerouted { margin(@ledger, group, rise, link.0, link.1) >= 0 }
  require are_topped_up(@links, @ledger, @point(), group, group.size, rise, paid)
  require every c in 0..@links.charities() {
    every s in 0..@links.skills() {
      if rerouted.has((Size(c), Size(s))) {
        is_drawn_on(after, @ledger, @point(), group, rise, c, s)
      } else {
        after.amount(c, s) == paid.amount(c, s)
      }
    }
  }

  claim every c in 0..@links.charities() {
    every s in 0..@links.skills() {
      holds(after, c, s, now.paid(c, s), books.point(@market, now))
        and is_cut_if_emptied(@links, @ledger, after, group, above, below, c, s)
    }
  } by {
    bidding.moves_on_link(@market, @links, @ledger, newcomer, group, c, s)
    prove books.point(@market, now) == @point() * below
    if rerouted.has((Size(c), Size(s))) {
      prove is_drawn_on(after, @ledger, @point(), group, rise, c, s)
        and now.paid(c, s) == margin(@ledger, group, rise, c, s)
    } else {
      held = topped_up(@ledger, group, group.size, rise, c, s)
      prove holds(paid, c, s, held, @point() * below) and now.paid(c, s) == held
    }
  }
}

spec fn Auction.has_risen(self, was: Auction, group: [Branch], rise: Fraction) -> Bool {
  identical(@market, was.market)
    and @matches_ledger()
    and is_rise(@market, was.links, was.ledger, @links, @ledger, group, rise.above(), rise.below())
}

// After a rise, the books balance but for what the newcomer has left once it has paid for that.
proof fn Auction.follows_rise(
  self,
  was: Auction,
  newcomer: Int,
  group: [Branch],
  unspent: Fraction,
  total: Fraction,
  rise: Fraction,
  spent: Fraction,
) {
  spec needed = new_points(was.ledger, group, group.size)

  require was.can_rise(newcomer, group), was.is_bidding(newcomer, unspent)
  require @has_risen(was, group, rise), was.points_to_spare(newcomer, group, rise) >= 0
  require total.is_ratio(needed, was.point()), spent.is_product(total, rise)

  claim @is_bidding_after(newcomer, unspent, spent)

  (above, below) = (rise.above(), rise.below())
  left = books.unspent(@market, was.ledger, newcomer)
  bidding.rise_keeps_books(
    @market, was.links, was.ledger, @links, @ledger, newcomer, group, above, below,
  )
  prove @point() == was.point() * below
  spent.multiplies(total, needed, was.point(), rise, above, below)
  @pays(newcomer, unspent, below * left, spent, needed * above)
}

// A rise stops because it cuts a link, spends the newcomer's last point or reaches a tie.
proof fn Auction.rise_gets_ahead(
  self,
  was: Auction,
  newcomer: Int,
  group: [Branch],
  nearest: Alternative?,
  rerouted: Rerouted,
  most: Fraction,
  rise: Fraction,
) {
  require was.can_rise(newcomer, group), @has_risen(was, group, rise)
  require was.is_nearest(group, nearest, group.size),
    was.is_highest_rise(newcomer, group, nearest, most)
  require is_rerouted(was.links, was.ledger, was.point(), group, group.size, rerouted)
  require rise == most
    or any link, _ in rerouted { margin(was.ledger, group, rise, link.0, link.1) == 0 }
  claim books.unspent(@market, @ledger, newcomer) == 0 or @is_ahead_of(was, newcomer)

  (above, below) = (rise.above(), rise.below())
  bidding.rise_keeps_books(
    @market, was.links, was.ledger, @links, @ledger, newcomer, group, above, below,
  )
  bidding.rise_makes_progress(
    @market, was.links, was.ledger, @links, @ledger, newcomer, group, above, below,
  )
  if rise != most {
    prove every link, _ in rerouted {
      margin(was.ledger, group, rise, link.0, link.1) != 0 or not is_within(was.links, @links)
    }
  } else if nearest is some(found) and found.gap(rise) == 0 and is_within(was.links, @links) {
    was.limit_is_a_tie(self, newcomer, group, found, above, below)
  }
}

proof fn Auction.limit_is_a_tie(
  self,
  after: Auction,
  newcomer: Int,
  group: [Branch],
  found: Alternative,
  above: Int,
  below: Int,
) {
  spec (times, over) = (found.times.value(), found.over.value())

  require @can_rise(newcomer, group),
    @is_nearest(group, found, group.size),
    is_raised(@ledger, after.ledger, group, above, below)
  require is_within(@links, after.links), is_within(after.links, @links)
  require above > 0, below > 0, (below + above) * over == times * below

  claim not has_tie(@market, @links, @ledger, newcomer)
    and has_tie(@market, after.links, after.ledger, newcomer)
  claim unreached(after.links, newcomer) == unreached(@links, newcomer)

  @rise_is_safe(group, found, above, below)
  bidding.room_to_rise_means_no_tie(@market, @links, @ledger, newcomer, group, below + above, below)
  (charity, bought) = (found.charity, found.bought)
  lemmas.ratios_are_equal(
    rating(@market, charity, bought) * @ledger.price(found.skill),
    rating(@market, charity, found.skill) * @ledger.price(bought),
    times,
    over,
    below + above,
    below,
  )
  bidding.full_rise_makes_a_tie(
    @market, @links, @ledger, after.links, after.ledger, newcomer, group, above, below, charity,
    bought, found.skill,
  )
}
