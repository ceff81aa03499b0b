// What the company offers, and what the charities want. A skill or a charity is known elsewhere by
// its position in the market.
import big { Nat }
import ./fraction { Fraction, Positive }
import ./naming { Name }

pub type Amount = Fraction where not it.numerator.is_zero()

pub data Skill { name: Name, hours: Amount }

// An hour of a skill is as useful as `ratings[skill] / rating_denominator`. Only the ratios of a
// charity's ratings decide anything, so the denominator is just for showing them as they were
// given.
pub data Charity { name: Name, budget: Amount, ratings: List<Nat>, rating_denominator: Positive }
  where any rating in ratings { not rating.is_zero() }

pub data Market { skills: List<Skill>, charities: List<Charity> }
  where every charity in charities { charity.ratings.size == skills.size }

pub fn Charity.rating(self, skill: Size) -> Fraction {
  claim result.is_ratio(@ratings[skill].value(), @rating_denominator.value())

  Fraction(@ratings[skill], @rating_denominator)
}
