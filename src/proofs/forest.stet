// What it means for links to form no cycle, and what follows for a newcomer's group. All of this is
// for proofs.
//
// It speaks of cuts in place of paths: links form no cycle just when each is the only one between
// some two sides.
import ../links { Branch, Links }

// Some of the charities and skills. The others are on the other side.
pub spec data Side { charities: List<Bool>, skills: List<Bool> }

pub spec fn Side.has_charity(self, charity: Int) -> Bool {
  0 <= charity < @charities.size and @charities[charity]
}

pub spec fn Side.has_skill(self, skill: Int) -> Bool {
  0 <= skill < @skills.size and @skills[skill]
}

pub spec fn Side.separates(self, charity: Int, skill: Int) -> Bool {
  @has_charity(charity) != @has_skill(skill)
}

// No link leads out of the side.
pub spec fn is_closed(links: Links, side: Side) -> Bool {
  every c in 0..links.charities() {
    every s in 0..links.skills() {
      if links.has(c, s) { not side.separates(c, s) }
    }
  }
}

pub spec fn is_closed_but_for(links: Links, side: Side, charity: Int, skill: Int) -> Bool {
  every c in 0..links.charities() {
    every s in 0..links.skills() {
      if links.has(c, s) and side.separates(c, s) { c == charity and s == skill }
    }
  }
}

pub spec fn is_bridge(links: Links, side: Side, charity: Int, skill: Int) -> Bool {
  side.separates(charity, skill) and is_closed_but_for(links, side, charity, skill)
}

pub spec fn is_on_no_cycle(links: Links, charity: Int, skill: Int) -> Bool {
  opaque
  any side: Side { is_bridge(links, side, charity, skill) }
}

pub spec fn is_forest(links: Links) -> Bool {
  every c in 0..links.charities() {
    every s in 0..links.skills() {
      if links.has(c, s) { is_on_no_cycle(links, c, s) }
    }
  }
}

// Every link of `fewer` is in `more`.
pub spec fn is_within(fewer: Links, more: Links) -> Bool {
  fewer.charities() == more.charities()
    and fewer.skills() == more.skills()
    and every c in 0..fewer.charities() {
      every s in 0..fewer.skills() {
        if fewer.has(c, s) { more.has(c, s) }
      }
    }
}

pub proof fn cutting_makes_no_cycle(before: Links, after: Links) {
  require is_forest(before), is_within(after, before)
  claim is_forest(after)

  prove every c in 0..after.charities() {
    every s in 0..after.skills() {
      if after.has(c, s) { is_on_no_cycle(after, c, s) }
    }
  } by {
    prove every side: Side {
      if is_bridge(before, side, c, s) { is_on_no_cycle(after, c, s) }
    }
  }
}

proof fn bridge_is_on_no_cycle(links: Links, side: Side, charity: Int, skill: Int) {
  require is_bridge(links, side, charity, skill)
  claim is_on_no_cycle(links, charity, skill)
}

// What's on just one of two sides.
spec fn difference(links: Links, a: Side, b: Side) -> Side {
  opaque

  claim every c in 0..links.charities() {
    result.has_charity(c) == (a.has_charity(c) != b.has_charity(c))
  }

  claim every s in 0..links.skills() { result.has_skill(s) == (a.has_skill(s) != b.has_skill(s)) }

  Side {
    charities: range_list(0, links.charities()).map(c => a.has_charity(c) != b.has_charity(c)),
    skills: range_list(0, links.skills()).map(s => a.has_skill(s) != b.has_skill(s)),
  }
}

// A new link makes no cycle if its ends were apart. Where it crosses another link's cut, moving the
// closed side across that cut mends it.
pub proof fn joining_makes_no_cycle(
  before: Links,
  after: Links,
  charity: Int,
  skill: Int,
  closed: Side,
) {
  require is_forest(before), after.differs_only_at(before, charity, skill)
  require is_closed(before, closed), closed.separates(charity, skill)
  claim is_forest(after)

  bridge_is_on_no_cycle(after, closed, charity, skill)
  prove every c in 0..after.charities() {
    every s in 0..after.skills() {
      if before.has(c, s) { is_on_no_cycle(after, c, s) }
    }
  } by {
    prove is_on_no_cycle(before, c, s)
    prove every side: Side {
      if is_bridge(before, side, c, s) { is_on_no_cycle(after, c, s) }
    } by {
      if side.separates(charity, skill) {
        bridge_is_on_no_cycle(after, difference(before, side, closed), c, s)
      } else {
        bridge_is_on_no_cycle(after, side, c, s)
      }
    }
  }
}

pub spec fn contains(group: [Branch], skill: Int) -> Bool {
  any at in 0..group.size { group[at].skill == skill }
}

// The skill that a branch's buyer takes its points from, or -1 if the buyer is the root.
pub spec fn source(group: [Branch], at: Int) -> Int {
  if 0 <= at < group.size and group[at].parent is some(parent) and parent < group.size {
    group[parent].skill
  } else {
    -1
  }
}

pub spec fn is_attached(links: Links, root: Int, group: [Branch], at: Int) -> Bool {
  if not 0 <= at < group.size { return false }
  buyer = group[at].buyer
  links.has(buyer, group[at].skill)
    and if group[at].parent is some(parent) {
      parent < at
        and links.has(buyer, group[parent].skill)
        and buyer != root
        and buyer != group[parent].buyer
    } else {
      buyer == root
    }
}

// Each branch follows links from its parent, and no skill comes twice.
pub spec fn is_tree(links: Links, root: Int, group: [Branch]) -> Bool {
  0 <= root < links.charities()
    and (every at in 0..group.size { is_attached(links, root, group, at) })
    and every at in 0..group.size {
      every earlier in 0..at { group[earlier].skill != group[at].skill }
    }
}

pub proof fn tree_grows(links: Links, root: Int, group: [Branch], branch: Branch) {
  require is_tree(links, root, group), not contains(group, branch.skill)
  require is_attached(links, root, group + [branch], group.size)
  claim is_tree(links, root, group + [branch]) and contains(group + [branch], branch.skill)
  claim every skill in 0..links.skills() {
    if contains(group, skill) { contains(group + [branch], skill) }
  }
}

// The group has each skill that the charity is linked to.
pub spec fn covers(links: Links, group: [Branch], charity: Int) -> Bool {
  every s in 0..links.skills() {
    if links.has(charity, s) { contains(group, s) }
  }
}

pub spec fn covers_buyers(links: Links, group: [Branch], skill: Int) -> Bool {
  every c in 0..links.charities() {
    if links.has(c, skill) { covers(links, group, c) }
  }
}

// It's a tree that no link leads out of.
pub spec fn is_group(links: Links, root: Int, group: [Branch]) -> Bool {
  is_tree(links, root, group)
    and covers(links, group, root)
    and every at in 0..group.size { covers_buyers(links, group, group[at].skill) }
}

// One of the first `count` branches goes along this link.
pub spec fn follows(group: [Branch], count: Int, charity: Int, skill: Int) -> Bool {
  any at in 0..min(count, group.size) {
    group[at].buyer == charity and (group[at].skill == skill or source(group, at) == skill)
  }
}

// Branches that avoid the only link out of a side stay with the root.
pub proof fn stays_with_root(
  links: Links,
  root: Int,
  group: [Branch],
  count: Int,
  side: Side,
  charity: Int,
  skill: Int,
) {
  require is_tree(links, root, group), 0 <= count <= group.size
  require is_closed_but_for(links, side, charity, skill), not follows(group, count, charity, skill)
  claim every at in 0..count { not side.separates(root, group[at].skill) }
  decreases count

  if count > 0 {
    stays_with_root(links, root, group, count - 1, side, charity, skill)
  }
}

// A link that the tree hasn't followed leads to a new charity, all of whose other skills are new.
pub proof fn leads_somewhere_new(links: Links, root: Int, group: [Branch], at: Int, buyer: Int) {
  require is_forest(links), is_tree(links, root, group), 0 <= at < group.size
  require links.has(buyer, group[at].skill), buyer != group[at].buyer
  require every branch in group {
    not (branch.buyer == buyer and branch.parent is some(parent) and parent == at)
  }

  claim is_new(links, root, group, buyer, group[at].skill)

  skill = group[at].skill

  prove every side: Side {
    if is_bridge(links, side, buyer, skill) { is_new(links, root, group, buyer, skill) }
  } by {
    stays_with_root(links, root, group, group.size, side, buyer, skill)
  }
}

pub spec fn is_new(links: Links, root: Int, group: [Branch], buyer: Int, skill: Int) -> Bool {
  buyer != root
    and every branch in group { branch.skill == skill or not links.has(buyer, branch.skill) }
}

pub proof fn tree_is_bounded(links: Links, root: Int, group: [Branch]) {
  require is_tree(links, root, group)
  claim group.size <= links.skills()

  pigeonhole_in_range(group, branch => branch.skill, 0, links.skills())
}

// Links lead from the root to the skill.
pub spec fn reaches(links: Links, root: Int, skill: Int) -> Bool {
  opaque
  every side: Side {
    if is_closed(links, side) { not side.separates(root, skill) }
  }
}

// Links lead from the root to the charity without this one, so it points away from the root.
pub spec fn leads_away(links: Links, root: Int, charity: Int, skill: Int) -> Bool {
  opaque
  every side: Side {
    if is_closed_but_for(links, side, charity, skill) {
      side.has_charity(charity) == side.has_charity(root)
    }
  }
}

// The group's skills, with the root and their other buyers.
pub spec fn side_of(links: Links, root: Int, group: [Branch]) -> Side {
  opaque

  claim every c in 0..links.charities() {
    result.has_charity(c) == is_member(links, root, group, c)
  }

  claim every s in 0..links.skills() { result.has_skill(s) == contains(group, s) }

  Side {
    charities: range_list(0, links.charities()).map(c => is_member(links, root, group, c)),
    skills: range_list(0, links.skills()).map(s => contains(group, s)),
  }
}

pub spec fn is_member(links: Links, root: Int, group: [Branch], charity: Int) -> Bool {
  charity == root or any at in 0..group.size { links.has(charity, group[at].skill) }
}

pub proof fn group_is_closed(links: Links, root: Int, group: [Branch]) {
  require is_group(links, root, group)
  claim is_closed(links, side_of(links, root, group))
}

pub proof fn group_is_what_is_reached(links: Links, root: Int, group: [Branch]) {
  require is_group(links, root, group)
  claim every s in 0..links.skills() { contains(group, s) == reaches(links, root, s) }

  group_is_closed(links, root, group)

  prove every side: Side {
    if is_closed(links, side) {
      every branch in group { not side.separates(root, branch.skill) }
    }
  } by {
    stays_with_root(links, root, group, group.size, side, -1, -1)
  }
}

pub proof fn more_links_reach_more(fewer: Links, more: Links, root: Int) {
  require is_within(fewer, more)
  claim every s in 0..more.skills() {
    if reaches(fewer, root, s) { reaches(more, root, s) }
  }

  claim every c in 0..more.charities() {
    every s in 0..more.skills() {
      if leads_away(fewer, root, c, s) { leads_away(more, root, c, s) }
    }
  }
}

// The charity was reached by way of `bought`, and now links to a skill that wasn't reached.
pub proof fn new_link_leads_away(
  before: Links,
  after: Links,
  root: Int,
  charity: Int,
  bought: Int,
  skill: Int,
) {
  require is_within(before, after), not before.has(charity, skill), after.has(charity, skill)
  require before.has(charity, bought), reaches(before, root, bought)
  claim leads_away(after, root, charity, skill) and reaches(after, root, skill)
}

pub spec fn is_branch(group: [Branch], charity: Int, skill: Int) -> Bool {
  any at in 0..group.size { group[at].buyer == charity and group[at].skill == skill }
}

pub proof fn outward_link_is_a_branch(
  links: Links,
  root: Int,
  group: [Branch],
  charity: Int,
  skill: Int,
) {
  require is_forest(links), is_group(links, root, group)
  require links.has(charity, skill), leads_away(links, root, charity, skill)
  claim is_branch(group, charity, skill)

  group_is_closed(links, root, group)
  if group.find_where(branch => branch.skill == skill) is some(at) and group[at].buyer != charity {
    prove every side: Side { not is_bridge(links, side, charity, skill) } by {
      stays_with_root(links, root, group, at + 1, side, charity, skill)
    }
  }
}
