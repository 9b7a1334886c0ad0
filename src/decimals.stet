// Rounds votes for showing. The count never sees these figures.
import big { Nat }

// How many digits come after the point.
pub type Places = Int where 1 <= it <= 6, "has to be from 1 to 6"

// `steps` counts in the last place, so 10.29 has 1,029 of them.
pub data Figure { steps: Nat, places: Places }

pub Figure is Shown {
  fn text(self) -> Text {
    digits = @steps.decimal().pad_start(@places + 1, '0')
    point = digits.size - @places
    "{digits[..point]}.{digits[point..]}"
  }
}

fn in_steps(votes: Nat, places: Places) -> Nat { votes.mul(Nat.from_u64(u64(10.pow(places)))) }

// Rounds `votes / scale` to the nearest figure, with a half going up.
pub fn nearest(votes: Nat, scale: Nat, places: Places) -> Figure {
  exact = in_steps(votes, places)
  division = exact.add(exact).add(scale).div_rem(scale.add(scale)) else panic("a scale isn't zero")
  Figure { steps: division.quotient, places }
}
