// Why an auction can only cut so many links. All of this is for proofs.
//
// Choose any of the skills, and any of the charities but the newcomer. The choice has a *surplus*
// if those charities pay more in all than those skills take. Prices never fall, so no choice gains
// a surplus. And when a link is cut, what it led to is left on its own, and has just lost its
// surplus. There are only so many choices.
import ./forest { Side }
import ./ledger { Ledger }

// How many choices among the first charities and skills have a surplus, if `extra` is added to it.
pub spec fn surpluses(ledger: Ledger, root: Int, charities: Int, skills: Int, extra: Int) -> Int {
  decreases max(charities, 0) + max(skills, 0)
  claim result >= 0

  if skills > 0 {
    surpluses(ledger, root, charities, skills - 1, extra)
      + surpluses(ledger, root, charities, skills - 1, extra - ledger.takings(skills - 1))
  } else if charities > 0 {
    surpluses(ledger, root, charities - 1, skills, extra)
      + surpluses(ledger, root, charities - 1, skills, extra + outlay(ledger, root, charities - 1))
  } else if extra > 0 {
    1
  } else {
    0
  }
}

spec fn outlay(ledger: Ledger, root: Int, charity: Int) -> Int {
  if charity == root { 0 } else { ledger.outlay(charity) }
}

pub spec fn all_surpluses(ledger: Ledger, root: Int) -> Int {
  surpluses(ledger, root, ledger.spending.size, ledger.prices.size, 0)
}

// The second ledger counts in units that are `finer` times as small.
pub spec fn is_no_cheaper(before: Ledger, after: Ledger, root: Int, finer: Int) -> Bool {
  finer > 0
    and after.spending.size == before.spending.size
    and after.prices.size == before.prices.size
    and (every c in 0..before.spending.size {
      c == root or after.outlay(c) == finer * before.outlay(c)
    })
    and every s in 0..before.prices.size { after.takings(s) >= finer * before.takings(s) }
}

pub proof fn no_surplus_is_gained(
  before: Ledger,
  after: Ledger,
  root: Int,
  finer: Int,
  charities: Int,
  skills: Int,
  was: Int,
  now: Int,
) {
  require is_no_cheaper(before, after, root, finer), now <= finer * was
  require 0 <= charities <= before.spending.size, 0 <= skills <= before.prices.size
  claim surpluses(after, root, charities, skills, now)
    <= surpluses(before, root, charities, skills, was)
  decreases charities + skills

  if skills > 0 {
    s = skills - 1
    no_surplus_is_gained(before, after, root, finer, charities, s, was, now)
    no_surplus_is_gained(
      before,
      after,
      root,
      finer,
      charities,
      s,
      was - before.takings(s),
      now - after.takings(s),
    )
  } else if charities > 0 {
    c = charities - 1
    no_surplus_is_gained(before, after, root, finer, c, 0, was, now)
    no_surplus_is_gained(
      before,
      after,
      root,
      finer,
      c,
      0,
      was + outlay(before, root, c),
      now + outlay(after, root, c),
    )
  }
}

// The choice is all that's across from the root.
spec fn far_outlay(ledger: Ledger, root: Int, side: Side, charity: Int) -> Int {
  if side.has_charity(charity) != side.has_charity(root) { ledger.outlay(charity) } else { 0 }
}

spec fn far_takings(ledger: Ledger, root: Int, side: Side, skill: Int) -> Int {
  if side.separates(root, skill) { ledger.takings(skill) } else { 0 }
}

spec fn surplus(ledger: Ledger, root: Int, side: Side, charities: Int, skills: Int) -> Int {
  range_list(0, charities).sum(c => far_outlay(ledger, root, side, c))
    - range_list(0, skills).sum(s => far_takings(ledger, root, side, s))
}

// No points cross between the sides any more, and a skill across from the root has got dearer.
pub proof fn a_cut_loses_a_surplus(
  before: Ledger,
  after: Ledger,
  root: Int,
  finer: Int,
  side: Side,
  skill: Int,
) {
  spec (charities, skills) = (before.spending.size, before.prices.size)

  require is_no_cheaper(before, after, root, finer), 0 <= skill < skills
  require side.separates(root, skill), after.takings(skill) > finer * before.takings(skill)
  require every c in 0..charities {
    every s in 0..skills {
      if side.separates(c, s) { after.paid(c, s) == 0 }
    }
  }

  claim all_surpluses(after, root) < all_surpluses(before, root)

  closed_side_has_no_surplus(after, root, side)
  sum_scaled(
    range_list(0, charities),
    finer,
    c => far_outlay(before, root, side, c),
    c => far_outlay(after, root, side, c),
  )
  prove range_list(0, skills)[skill] == skill
  prove range_list(0, skills)
      .sum(s => far_takings(after, root, side, s) - finer * far_takings(before, root, side, s))
    > 0
  lost_surplus_counts(before, after, root, finer, side, charities, skills, 0, 0)
}

spec fn far_paid(ledger: Ledger, root: Int, side: Side, charity: Int, skill: Int) -> Int {
  if side.separates(root, skill) { ledger.paid(charity, skill) } else { 0 }
}

proof fn closed_side_has_no_surplus(ledger: Ledger, root: Int, side: Side) {
  spec (charities, skills) = (ledger.spending.size, ledger.prices.size)

  require every c in 0..charities {
    every s in 0..skills {
      if side.separates(c, s) { ledger.paid(c, s) == 0 }
    }
  }

  claim surplus(ledger, root, side, charities, skills) == 0

  sum_by_rows_or_columns(
    range_list(0, charities),
    range_list(0, skills),
    (c, s) => far_paid(ledger, root, side, c, s),
    c => far_outlay(ledger, root, side, c),
    s => far_takings(ledger, root, side, s),
  )
}

proof fn lost_surplus_counts(
  before: Ledger,
  after: Ledger,
  root: Int,
  finer: Int,
  side: Side,
  charities: Int,
  skills: Int,
  was: Int,
  now: Int,
) {
  require is_no_cheaper(before, after, root, finer), now <= finer * was
  require 0 <= charities <= before.spending.size, 0 <= skills <= before.prices.size
  require was + surplus(before, root, side, charities, skills) > 0
  require now + surplus(after, root, side, charities, skills) <= 0
  claim surpluses(after, root, charities, skills, now)
    < surpluses(before, root, charities, skills, was)
  decreases charities + skills

  if skills > 0 {
    s = skills - 1
    (with_was, with_now) = (was - before.takings(s), now - after.takings(s))
    if side.separates(root, s) {
      no_surplus_is_gained(before, after, root, finer, charities, s, was, now)
      lost_surplus_counts(before, after, root, finer, side, charities, s, with_was, with_now)
    } else {
      no_surplus_is_gained(before, after, root, finer, charities, s, with_was, with_now)
      lost_surplus_counts(before, after, root, finer, side, charities, s, was, now)
    }
  } else if charities > 0 {
    c = charities - 1
    (with_was, with_now) = (was + outlay(before, root, c), now + outlay(after, root, c))
    if side.has_charity(c) != side.has_charity(root) {
      no_surplus_is_gained(before, after, root, finer, c, 0, was, now)
      lost_surplus_counts(before, after, root, finer, side, c, 0, with_was, with_now)
    } else {
      no_surplus_is_gained(before, after, root, finer, c, 0, with_was, with_now)
      lost_surplus_counts(before, after, root, finer, side, c, 0, was, now)
    }
  }
}
