// Who spends how many points on what, during an auction.
import ./fraction { Fraction }
import ./market { Market }
import ./proofs/forest { contains, covers, covers_buyers, is_forest, is_group, is_tree }

pub type Links {
  spending: List<Map<Size, Fraction>>,  // for each charity, its points by skill
  buyers: List<Set<Size>>,              // for each skill, the charities that are linked to it
}
  // The two sides agree.
  claim every charity, points in @spending {
    every skill, _ in points { skill < @buyers.size and @buyers[skill].has(Size(charity)) }
  }
  claim every skill, charities in @buyers {
    every charity in charities {
      charity < @spending.size and @spending[charity].has(Size(skill))
    }
  }

pub spec fn Links.charities(self) -> Int { @spending.size }
pub spec fn Links.skills(self) -> Int { @buyers.size }

// It's none if there's no such link.
pub spec fn Links.amount(self, charity: Int, skill: Int) -> Fraction? {
  if 0 <= charity < @charities() and 0 <= skill < @skills() {
    @spending[charity].get(Size(skill))
  } else {
    none
  }
}

pub spec fn Links.has(self, charity: Int, skill: Int) -> Bool {
  @amount(charity, skill) is not none
}

pub spec fn Links.differs_only_at(self, before: Links, charity: Int, skill: Int) -> Bool {
  @charities() == before.charities()
    and @skills() == before.skills()
    and every c in 0..@charities() {
      every s in 0..@skills() {
        (c == charity and s == skill) or @amount(c, s) == before.amount(c, s)
      }
    }
}

// A skill in a charity's group, and the way to it from that charity. `buyer` links it to the skill
// at position `parent` in the group. If there's no parent, `buyer` is the charity itself.
pub data Branch { skill: Size, buyer: Size, parent: Size? }

pub fn Links.new(market: Market) -> Links {
  claim result.charities() == market.charities.size and result.skills() == market.skills.size
  claim every c in 0..result.charities() {
    every s in 0..result.skills() { not result.has(c, s) }
  }

  Links {
    spending: List.filled(market.charities.size, Map()),
    buyers: List.filled(market.skills.size, Set()),
  }
}

pub spec fn Links.are_buyers(self, charities: [Size], skill: Int) -> Bool {
  (every charity in charities { @has(charity, skill) }) and every charity in 0..@charities() {
    if @has(charity, skill) { charities.has(Size(charity)) }
  }
}

pub fn Links.buyers(self, skill: Size) -> List<Size> {
  proved require skill < @skills()
  claim @are_buyers(result, skill)

  @buyers[skill].keys()
}

pub fn Links.points(self, charity: Size, skill: Size) -> read Fraction {
  proved require @has(charity, skill)
  claim @amount(charity, skill) == result

  @spending[charity].get(skill) else panic("the charity is linked to the skill")
}

pub fn Links.add(edit self, charity: Size, skill: Size, take points: Fraction) {
  proved require charity < @charities() and skill < @skills()
  claim @differs_only_at(old self, charity, skill) and @amount(charity, skill) == old points

  @spending[charity][skill] = points
  _ = @buyers[skill].add(charity)
}

pub fn Links.spend_more(edit self, charity: Size, skill: Size, points: Fraction) {
  proved require @has(charity, skill)
  claim @differs_only_at(old self, charity, skill)
  claim (old self).amount(charity, skill) is some(was)
    and @amount(charity, skill) is some(now)
    and now.is_sum(was, points)

  @spending[charity][skill] = @points(charity, skill).add(points)
}

// Cuts the link if that leaves nothing on it.
pub fn Links.spend_less(edit self, charity: Size, skill: Size, points: Fraction) {
  proved require @amount(charity, skill) is some(held) and not held.is_less(points)
  claim @differs_only_at(old self, charity, skill)
  claim (old self).amount(charity, skill) is some(was)
    and if @amount(charity, skill) is some(now) {
      now.is_difference(was, points) and now.above() > 0
    } else {
      was.is_ratio(points.above(), points.below())
    }

  left = @points(charity, skill).sub(points)
  if left.is_zero() {
    _ = @spending[charity].swap_remove(skill)
    _ = @buyers[skill].swap_remove(charity)
  } else {
    @spending[charity][skill] = left
  }
}

// Adds a branch for each of the buyer's other skills, after the one at position `at`.
fn Links.branch_out(self, edit group: List<Branch>, at: Size, buyer: Size, root: ProofOnly<Size>) {
  proved require is_tree(self, root, group) and at < group.size and @has(buyer, group[at].skill)
  proved require buyer != group[at].buyer
    and forest.is_new(self, root, group, buyer, group[at].skill)
  claim is_tree(self, root, group) and covers(self, group, buyer)
  claim is_extended(old group, group, at, buyer)

  bought = group[at].skill
  spending = @spending[buyer]
  for skill, _ in spending {
    invariant every added in (old group).size..group.size { not _rest.has(group[added].skill) }
    invariant every done, _ in spending { _rest.has(done) or contains(group, done) }

    if skill == bought { continue }
    branch = Branch { skill, buyer, parent: at }
    proof forest.tree_grows(self, root, group, branch)
    group.push(branch)
  }
}

spec fn is_extended(before: [Branch], after: [Branch], parent: Int, buyer: Int) -> Bool {
  before.size <= after.size
    and (every at in 0..before.size { after[at] == before[at] })
    and every at in before.size..after.size {
      after[at].buyer == buyer and after[at].parent is some(found) and found == parent
    }
}

fn Links.first_branches(self, charity: Size) -> List<Branch> {
  proved require charity < @charities()
  claim is_tree(self, charity, result) and covers(self, result, charity)
  claim every branch in result { branch.parent is none and branch.buyer == charity }

  var group = List<Branch>()
  spending = @spending[charity]
  for skill, _ in spending {
    invariant every branch in group {
      branch.parent is none and branch.buyer == charity and not _rest.has(branch.skill)
    }

    invariant every done, _ in spending { _rest.has(done) or contains(group, done) }

    branch = Branch { skill, buyer: charity, parent: none }
    group.push(branch)
  }

  group
}

// The search has found all the skills of the root, of each branch's buyer, and of every buyer of
// the first `done` branches.
spec fn Links.is_searched(self, root: Int, group: [Branch], done: Int) -> Bool {
  is_tree(self, root, group)
    and done <= group.size
    and covers(self, group, root)
    and (every branch in group { covers(self, group, branch.buyer) })
    and every at in 0..done { covers_buyers(self, group, group[at].skill) }
}

// Returns every skill that links lead to from the charity, each after its parent.
pub fn Links.group_of(self, charity: Size) -> List<Branch> {
  proved require is_forest(self) and charity < @charities()
  claim is_group(self, charity, result)

  var group = @first_branches(charity)
  var at: Size = 0
  while at < group.size {
    invariant @is_searched(charity, group, at)

    decreases @skills() - at

    proof forest.tree_is_bounded(self, charity, group)
    branch = group[at]
    buyers = @buyers[branch.skill]
    for buyer in buyers {
      invariant @is_searched(charity, group, at) and at < group.size and group[at] == branch
      invariant every found in group {
        if found.parent is some(parent) {
          parent < at or (parent == at and not _rest.has(found.buyer))
        }
      }

      invariant every done in buyers { _rest.has(done) or covers(self, group, done) }

      if buyer == branch.buyer { continue }
      proof forest.leads_somewhere_new(self, charity, group, at, buyer)
      spec before = group
      @branch_out(edit group, at, buyer, proof_only(charity))
      proof @search_goes_on(charity, before, group, at, buyer)
    }

    prove every c in 0..@charities() {
      if @has(c, branch.skill) { buyers.has(Size(c)) and covers(self, group, Size(c)) }
    }

    at += 1
  }

  group
}

proof fn Links.search_goes_on(
  self,
  root: Int,
  before: [Branch],
  after: [Branch],
  at: Int,
  buyer: Int,
) {
  require @is_searched(root, before, at), is_extended(before, after, at, buyer)
  require is_tree(self, root, after), covers(self, after, buyer)
  claim @is_searched(root, after, at)
  claim every charity in 0..@charities() {
    if covers(self, before, charity) { covers(self, after, charity) }
  }

  prove every skill in 0..@skills() {
    if contains(before, skill) { contains(after, skill) }
  }
}
