// Who spends how many points on what, during an auction. The links must never form a cycle.
import ./fraction { Fraction }
import ./market { Market }

pub type Links {
  spending: List<Map<Size, Fraction>>,  // for each charity, its points by skill
  buyers: List<Set<Size>>,              // for each skill, the charities that are linked to it
}

// A skill in a charity's group, and the way to it from that charity. `buyer` links it to the skill
// at position `parent` in the group. If there's no parent, `buyer` is the charity itself.
pub data Branch { skill: Size, buyer: Size, parent: Size? }

pub fn Links.new(market: Market) -> Links {
  Links {
    spending: List.filled(market.charities.size, Map()),
    buyers: List.filled(market.skills.size, Set()),
  }
}

pub fn Links.buyers(self, skill: Size) -> List<Size> { @buyers[skill].keys() }

pub fn Links.points(self, charity: Size, skill: Size) -> read Fraction {
  @spending[charity].get(skill) else panic("the charity is linked to the skill")
}

pub fn Links.add(edit self, charity: Size, skill: Size, take points: Fraction) {
  @spending[charity][skill] = points
  _ = @buyers[skill].add(charity)
}

pub fn Links.spend_more(edit self, charity: Size, skill: Size, points: Fraction) {
  @spending[charity][skill] = @points(charity, skill).add(points)
}

// Cuts the link if that leaves nothing on it.
pub fn Links.spend_less(edit self, charity: Size, skill: Size, points: Fraction) {
  left = @points(charity, skill).sub(points)
  if left.is_zero() {
    _ = @spending[charity].swap_remove(skill)
    _ = @buyers[skill].swap_remove(charity)
  } else {
    @spending[charity][skill] = left
  }
}

// Returns every skill that links lead to from the charity, each after its parent.
pub fn Links.group_of(self, charity: Size) -> List<Branch> {
  var group = @spending[charity].map((skill, _) => Branch { skill, buyer: charity, parent: none })
  var at: Size = 0
  while at < group.size {
    branch = group[at]
    for buyer in @buyers[branch.skill] {
      if buyer == branch.buyer { continue }
      for skill, _ in @spending[buyer] {
        if skill != branch.skill { group.push(Branch { skill, buyer, parent: at }) }
      }
    }

    at += 1
  }

  group
}
