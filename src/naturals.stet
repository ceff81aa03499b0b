// Lists of whole numbers of any size.
import big { Nat }

// A spec function needs a value for every input, so this is 0 outside the list.
pub spec fn item(numbers: [Nat], at: Int) -> Int {
  claim result >= 0

  if 0 <= at < numbers.size { numbers[at].value() } else { 0 }
}

pub fn sum(numbers: [Nat]) -> Nat {
  claim result.value() == range_list(0, numbers.size).sum(at => item(numbers, at))

  var total = Nat.zero()
  for number in numbers { total = total.add(number) }

  total
}
