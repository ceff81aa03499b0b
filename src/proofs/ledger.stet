// An auction's prices and spending as whole numbers over one denominator, so that a proof can add
// them up, and what a rise does to them. All of this is for proofs.
import ./forest { contains, is_tree, source }
import ../lemmas
import ../links { Branch, Links }

// Prices are over `scale`. Points are over `scale` times a constant that makes the market's hours
// and budgets whole.
pub spec data Ledger { scale: Int, prices: List<Int>, spending: List<List<Int>> }

pub spec fn Ledger.price(self, skill: Int) -> Int {
  if 0 <= skill < @prices.size { @prices[skill] } else { 0 }
}

pub spec fn Ledger.paid(self, charity: Int, skill: Int) -> Int {
  if 0 <= charity < @spending.size and 0 <= skill < @spending[charity].size {
    @spending[charity][skill]
  } else {
    0
  }
}

// All that a charity pays.
pub spec fn Ledger.outlay(self, charity: Int) -> Int {
  range_list(0, @prices.size).sum(skill => @paid(charity, skill))
}

// All that's paid for a skill.
pub spec fn Ledger.takings(self, skill: Int) -> Int {
  range_list(0, @spending.size).sum(charity => @paid(charity, skill))
}

pub spec fn Ledger.fits(self, links: Links) -> Bool {
  @scale > 0 and @spending.size == links.charities() and @prices.size == links.skills()
}

// What a branch's skill costs, together with those of its children from `first` on and theirs.
pub spec fn cost_beyond(ledger: Ledger, group: [Branch], at: Int, first: Int) -> Int {
  decreases group.size - first

  if not 0 <= at < group.size { return 0 }
  if not 0 <= first < group.size { return ledger.takings(group[at].skill) }
  child = if is_child(group, first, at) { cost_beyond(ledger, group, first, first + 1) } else { 0 }
  child + cost_beyond(ledger, group, at, first + 1)
}

pub spec fn is_child(group: [Branch], child: Int, at: Int) -> Bool {
  0 <= child < group.size and group[child].parent is some(parent) and parent == at
}

pub spec fn branch_cost(ledger: Ledger, group: [Branch], at: Int) -> Int {
  cost_beyond(ledger, group, at, at + 1)
}

// If the group's prices doubled, a branch's buyer would move the branch's cost onto its skill, and
// off the source. These are what one branch would add to a link, and take from it.
pub spec fn gain_by(ledger: Ledger, group: [Branch], at: Int, charity: Int, skill: Int) -> Int {
  if 0 <= at < group.size and group[at].buyer == charity and group[at].skill == skill {
    branch_cost(ledger, group, at)
  } else {
    0
  }
}

pub spec fn loss_by(ledger: Ledger, group: [Branch], at: Int, charity: Int, skill: Int) -> Int {
  if is_rerouted_by(group, at, charity, skill) { branch_cost(ledger, group, at) } else { 0 }
}

pub spec fn is_rerouted_by(group: [Branch], at: Int, charity: Int, skill: Int) -> Bool {
  0 <= at < group.size and group[at].buyer == charity and skill >= 0 and source(group, at) == skill
}

// These add up the first `count` branches.
pub spec fn gain(ledger: Ledger, group: [Branch], count: Int, charity: Int, skill: Int) -> Int {
  if count <= 0 { return 0 }
  gain(ledger, group, count - 1, charity, skill) + gain_by(ledger, group, count - 1, charity, skill)
}

pub spec fn loss(ledger: Ledger, group: [Branch], count: Int, charity: Int, skill: Int) -> Int {
  if count <= 0 { return 0 }
  loss(ledger, group, count - 1, charity, skill) + loss_by(ledger, group, count - 1, charity, skill)
}

// What the root would have to add.
pub spec fn new_points(ledger: Ledger, group: [Branch], count: Int) -> Int {
  if not 0 < count <= group.size { return 0 }
  own = if group[count - 1].parent is none { branch_cost(ledger, group, count - 1) } else { 0 }
  new_points(ledger, group, count - 1) + own
}

pub spec fn shift(ledger: Ledger, group: [Branch], count: Int, charity: Int, skill: Int) -> Int {
  gain(ledger, group, count, charity, skill) - loss(ledger, group, count, charity, skill)
}

// The group's prices have risen by the share `above / below`.
pub spec fn is_raised(
  before: Ledger,
  after: Ledger,
  group: [Branch],
  above: Int,
  below: Int,
) -> Bool {
  after.scale == before.scale * below
    and after.prices.size == before.prices.size
    and after.spending.size == before.spending.size
    and (every s in 0..before.prices.size {
      after.price(s) == before.price(s) * growth(group, s, above, below)
    })
    and every c in 0..before.spending.size {
      every s in 0..before.prices.size {
        after.paid(c, s)
          == below * before.paid(c, s) + above * shift(before, group, group.size, c, s)
      }
    }
}

pub spec fn growth(group: [Branch], skill: Int, above: Int, below: Int) -> Int {
  if contains(group, skill) { below + above } else { below }
}

pub spec fn Ledger.raised(self, group: [Branch], above: Int, below: Int) -> Ledger {
  opaque

  claim is_raised(self, result, group, above, below)

  skills = range_list(0, @prices.size)
  Ledger {
    scale: @scale * below,
    prices: skills.map(s => @price(s) * growth(group, s, above, below)),
    spending: range_list(0, @spending.size).map(
      c => skills.map(s => below * @paid(c, s) + above * shift(self, group, group.size, c, s))
    ),
  }
}

// The root pays for the whole rise, and no other charity's outlay changes.
pub proof fn outlay_after_rise(
  links: Links,
  root: Int,
  group: [Branch],
  before: Ledger,
  after: Ledger,
  above: Int,
  below: Int,
  charity: Int,
) {
  require is_tree(links, root, group),
    before.fits(links),
    is_raised(before, after, group, above, below)
  require 0 <= charity < links.charities()
  claim after.outlay(charity)
    == below * before.outlay(charity)
      + if charity == root { above * new_points(before, group, group.size) } else { 0 }

  shifts_of_charity(links, root, group, before, group.size, charity)
  lemmas.sum_of_weighted_difference(
    range_list(0, links.skills()),
    below,
    s => before.paid(charity, s),
    -above,
    s => shift(before, group, group.size, charity, s),
    s => after.paid(charity, s),
  )
}

// What's paid for a skill grows just as its price does.
pub proof fn takings_after_rise(
  links: Links,
  root: Int,
  group: [Branch],
  before: Ledger,
  after: Ledger,
  above: Int,
  below: Int,
  skill: Int,
) {
  require is_tree(links, root, group),
    before.fits(links),
    is_raised(before, after, group, above, below)
  require 0 <= skill < links.skills()
  claim after.takings(skill) == before.takings(skill) * growth(group, skill, above, below)

  if group.find_where(branch => branch.skill == skill) is some(at) {
    shifts_of_skill(links, root, group, before, group.size, skill, at)
    no_child_comes_first(links, root, group, before, at, 0)
  } else {
    shifts_of_skill(links, root, group, before, group.size, skill, -1)
  }

  lemmas.sum_of_weighted_difference(
    range_list(0, links.charities()),
    below,
    c => before.paid(c, skill),
    -above,
    c => shift(before, group, group.size, c, skill),
    c => after.paid(c, skill),
  )
}

pub proof fn sum_of_one_term(count: Int, at: Int, term: fn(Int) -> Int) {
  require every other in 0..count { other == at or term(other) == 0 }
  claim range_list(0, count).sum(term) == if 0 <= at < count { term(at) } else { 0 }
}

proof fn sum_after_moves(
  xs: [Int],
  was: fn(Int) -> Int,
  more: fn(Int) -> Int,
  less: fn(Int) -> Int,
  now: fn(Int) -> Int,
) {
  require every x in xs { now(x) == was(x) + more(x) - less(x) }
  claim xs.sum(now) == xs.sum(was) + xs.sum(more) - xs.sum(less)
}

proof fn shifts_of_charity(
  links: Links,
  root: Int,
  group: [Branch],
  ledger: Ledger,
  count: Int,
  charity: Int,
) {
  require is_tree(links, root, group), 0 <= count <= group.size
  claim range_list(0, links.skills()).sum(s => shift(ledger, group, count, charity, s))
    == if charity == root { new_points(ledger, group, count) } else { 0 }
  decreases count

  if count > 0 {
    last = count - 1
    shifts_of_charity(links, root, group, ledger, last, charity)
    sum_of_one_term(
      links.skills(),
      group[last].skill,
      s => gain_by(ledger, group, last, charity, s),
    )
    sum_of_one_term(
      links.skills(),
      source(group, last),
      s => loss_by(ledger, group, last, charity, s),
    )
    sum_after_moves(
      range_list(0, links.skills()),
      s => shift(ledger, group, last, charity, s),
      s => gain_by(ledger, group, last, charity, s),
      s => loss_by(ledger, group, last, charity, s),
      s => shift(ledger, group, count, charity, s),
    )
  }
}

// `at` is the skill's position in the group, or -1.
proof fn shifts_of_skill(
  links: Links,
  root: Int,
  group: [Branch],
  ledger: Ledger,
  count: Int,
  skill: Int,
  at: Int,
) {
  require is_tree(links, root, group), 0 <= count <= group.size, skill >= 0, -1 <= at < group.size
  require every other, branch in group { (branch.skill == skill) == (other == at) }
  claim range_list(0, links.charities()).sum(c => shift(ledger, group, count, c, skill))
    == (if 0 <= at < count { branch_cost(ledger, group, at) } else { 0 })
      - (cost_beyond(ledger, group, at, 0) - cost_beyond(ledger, group, at, count))
  decreases count

  if count > 0 {
    last = count - 1
    shifts_of_skill(links, root, group, ledger, last, skill, at)
    sum_of_one_term(
      links.charities(),
      group[last].buyer,
      c => gain_by(ledger, group, last, c, skill),
    )
    sum_of_one_term(
      links.charities(),
      group[last].buyer,
      c => loss_by(ledger, group, last, c, skill),
    )
    sum_after_moves(
      range_list(0, links.charities()),
      c => shift(ledger, group, last, c, skill),
      c => gain_by(ledger, group, last, c, skill),
      c => loss_by(ledger, group, last, c, skill),
      c => shift(ledger, group, count, c, skill),
    )
  }
}

pub proof fn no_child_comes_first(
  links: Links,
  root: Int,
  group: [Branch],
  ledger: Ledger,
  at: Int,
  first: Int,
) {
  require is_tree(links, root, group), 0 <= first <= at + 1, at < group.size
  claim cost_beyond(ledger, group, at, first) == branch_cost(ledger, group, at)
  decreases at + 1 - first

  if first <= at {
    no_child_comes_first(links, root, group, ledger, at, first + 1)
  }
}

pub spec fn all_cost_something(ledger: Ledger, group: [Branch]) -> Bool {
  every branch in group { ledger.takings(branch.skill) > 0 }
}

pub proof fn branches_cost_something(ledger: Ledger, group: [Branch], at: Int, first: Int) {
  require all_cost_something(ledger, group), 0 <= at < group.size
  claim cost_beyond(ledger, group, at, first) > 0
  decreases group.size - first

  if 0 <= first < group.size {
    branches_cost_something(ledger, group, at, first + 1)
    branches_cost_something(ledger, group, first, first + 1)
  }
}

pub proof fn who_gains_and_loses(
  ledger: Ledger,
  group: [Branch],
  count: Int,
  charity: Int,
  skill: Int,
) {
  require all_cost_something(ledger, group), 0 <= count <= group.size
  claim gain(ledger, group, count, charity, skill) >= 0
    and loss(ledger, group, count, charity, skill) >= 0
  claim (gain(ledger, group, count, charity, skill) > 0)
    == any at in 0..count { group[at].buyer == charity and group[at].skill == skill }
  claim (loss(ledger, group, count, charity, skill) > 0)
    == any at in 0..count { is_rerouted_by(group, at, charity, skill) }
  decreases count

  if count > 0 {
    who_gains_and_loses(ledger, group, count - 1, charity, skill)
    branches_cost_something(ledger, group, count - 1, count)
  }
}

pub proof fn rise_takes_new_points(ledger: Ledger, group: [Branch], count: Int) {
  require all_cost_something(ledger, group), 0 < count <= group.size, group[0].parent is none
  claim new_points(ledger, group, count) > 0
  decreases count

  branches_cost_something(ledger, group, count - 1, count)
  if count > 1 { rise_takes_new_points(ledger, group, count - 1) }
}
