// Rounds votes for showing. The count never sees these figures.
import big { Nat }
import ./count { Count }

// How many digits come after the point.
pub type Places = Int where 1 <= it <= 6, "has to be from 1 to 6"

// `steps` counts in the last place, so 10.29 has 1,029 of them.
pub data Figure { steps: Nat, places: Places }

pub Figure is Shown {
  fn text(self) -> Text {
    digits = @steps.decimal().pad_start(@places + 1, '0')
    point = digits.size - @places
    "{digits[..point]}.{digits[point..]}"
  }
}

fn in_steps(votes: Nat, places: Places) -> Nat { votes.mul(Nat.from_u64(u64(10.pow(places)))) }

// Rounds `votes / scale` to the nearest figure, with a half going up.
pub fn nearest(votes: Nat, scale: Nat, places: Places) -> Figure {
  exact = in_steps(votes, places)
  division = exact.add(exact).add(scale).div_rem(scale.add(scale)) else panic("a scale isn't zero")
  Figure { steps: division.quotient, places }
}

fn needs_rounding(votes: Nat, scale: Nat, places: Places) -> Bool {
  nearest(votes, scale, places).steps.mul(scale) != in_steps(votes, places)
}

// What's left of the ballots cast after these two figures.
fn rest_of(cast: Nat, one: Figure, other: Figure) -> Figure {
  steps = in_steps(cast, one.places).checked_sub(one.steps.add(other.steps))
  Figure { steps: steps else panic("two figures are within the total"), places: one.places }
}

pub data Balance { held: Figure, transferred: Figure, exhausted: Figure }

// The three nearest figures can miss the ballots cast by a step, which would show a vote being lost
// or invented. So one is what the other two leave, which is the nearest whenever that adds up. It's
// never the transferred votes, since they're read out beside those of the candidate who went out.
pub fn balance(count: Count, places: Places) -> Balance {
  tally = count.tally()
  cast = Nat.from_u64(u64(count.cast))
  held = nearest(tally.total_held(), tally.scale, places)
  transferred = nearest(tally.transferred, tally.scale, places)
  exhausted = nearest(tally.exhausted, tally.scale, places)
  if needs_rounding(tally.total_held(), tally.scale, places) {
    Balance { held: rest_of(cast, transferred, exhausted), transferred, exhausted }
  } else {
    Balance { held, transferred, exhausted: rest_of(cast, held, transferred) }
  }
}
