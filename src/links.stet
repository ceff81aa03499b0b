// Who spends how many points on what, during an auction.
import ./fraction { Fraction }
import ./market { Market }

pub type Links {
  spending: List<Map<Size, Fraction>>,  // for each charity, its points by skill
  buyers: List<Set<Size>>,              // for each skill, the charities that are linked to it
}
  // The two sides agree.
  claim every charity, points in @spending {
    every skill, _ in points { skill < @buyers.size and @buyers[skill].has(Size(charity)) }
  }
  claim every skill, charities in @buyers {
    every charity in charities {
      charity < @spending.size and @spending[charity].has(Size(skill))
    }
  }

pub spec fn Links.charities(self) -> Int { @spending.size }
pub spec fn Links.skills(self) -> Int { @buyers.size }

// It's none if there's no such link.
pub spec fn Links.amount(self, charity: Int, skill: Int) -> Fraction? {
  if 0 <= charity < @charities() and 0 <= skill < @skills() {
    @spending[charity].get(Size(skill))
  } else {
    none
  }
}

pub spec fn Links.has(self, charity: Int, skill: Int) -> Bool {
  @amount(charity, skill) is not none
}

pub spec fn Links.differs_only_at(self, before: Links, charity: Int, skill: Int) -> Bool {
  @charities() == before.charities()
    and @skills() == before.skills()
    and every c in 0..@charities() {
      every s in 0..@skills() {
        (c == charity and s == skill) or @amount(c, s) == before.amount(c, s)
      }
    }
}

// A skill in a charity's group, and the way to it from that charity. `buyer` links it to the skill
// at position `parent` in the group. If there's no parent, `buyer` is the charity itself.
pub data Branch { skill: Size, buyer: Size, parent: Size? }

pub fn Links.new(market: Market) -> Links {
  claim result.charities() == market.charities.size and result.skills() == market.skills.size
  claim every c in 0..result.charities() {
    every s in 0..result.skills() { not result.has(c, s) }
  }

  Links {
    spending: List.filled(market.charities.size, Map()),
    buyers: List.filled(market.skills.size, Set()),
  }
}

pub fn Links.buyers(self, skill: Size) -> List<Size> {
  claim every charity in result { @has(charity, skill) }
  claim every charity in 0..@charities() {
    if @has(charity, skill) { result.has(Size(charity)) }
  }

  @buyers[skill].keys()
}

pub fn Links.points(self, charity: Size, skill: Size) -> read Fraction {
  claim @amount(charity, skill) == result

  @spending[charity].get(skill) else panic("the charity is linked to the skill")
}

pub fn Links.add(edit self, charity: Size, skill: Size, take points: Fraction) {
  claim @differs_only_at(old self, charity, skill) and @amount(charity, skill) == old points

  @spending[charity][skill] = points
  _ = @buyers[skill].add(charity)
}

pub fn Links.spend_more(edit self, charity: Size, skill: Size, points: Fraction) {
  claim @differs_only_at(old self, charity, skill)
  claim (old self).amount(charity, skill) is some(was)
    and @amount(charity, skill) is some(now)
    and now.is_sum(was, points)

  @spending[charity][skill] = @points(charity, skill).add(points)
}

// Cuts the link if that leaves nothing on it.
pub fn Links.spend_less(edit self, charity: Size, skill: Size, points: Fraction) {
  claim @differs_only_at(old self, charity, skill)
  claim (old self).amount(charity, skill) is some(was)
    and if @amount(charity, skill) is some(now) {
      now.is_difference(was, points) and now.above() > 0
    } else {
      was.is_ratio(points.above(), points.below())
    }

  left = @points(charity, skill).sub(points)
  if left.is_zero() {
    _ = @spending[charity].swap_remove(skill)
    _ = @buyers[skill].swap_remove(charity)
  } else {
    @spending[charity][skill] = left
  }
}

// Returns every skill that links lead to from the charity, each after its parent.
pub fn Links.group_of(self, charity: Size) -> List<Branch> {
  var group = @spending[charity].map((skill, _) => Branch { skill, buyer: charity, parent: none })
  var at: Size = 0
  while at < group.size {
    branch = group[at]
    for buyer in @buyers[branch.skill] {
      if buyer == branch.buyer { continue }
      for skill, _ in @spending[buyer] {
        if skill != branch.skill { group.push(Branch { skill, buyer, parent: at }) }
      }
    }

    at += 1
  }

  group
}
