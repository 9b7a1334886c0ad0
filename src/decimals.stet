// Rounds votes for showing. The count never sees these figures.
import big { Nat }
import ./count { Totals }

part proofs/decimals

// How many digits come after the point.
pub type Places = Int where 1 <= it <= 6, "has to be from 1 to 6"

// `steps` counts in the last place, so 10.29 has 1,029 of them.
pub data Figure { steps: Nat, places: Places }

pub Figure is Shown {
  fn text(self) -> Text {
    digits = @steps.decimal().pad_start(@places + 1, '0')
    point = digits.size - @places
    "{digits[..point]}.{digits[point..]}"
  }
}

// How far this is above `votes / scale`. An excess of `scale` is one step.
spec fn Figure.excess(self, votes: Nat, scale: Nat) -> Int {
  @steps.value() * scale.value() - votes.value() * 10.pow(@places)
}

// A half goes up.
spec fn Figure.is_nearest(self, votes: Nat, scale: Nat) -> Bool {
  -scale.value() < 2 * @excess(votes, scale) <= scale.value()
}

spec fn Figure.is_within_a_step(self, votes: Nat, scale: Nat) -> Bool {
  -scale.value() < @excess(votes, scale) < scale.value()
}

fn in_steps(votes: Nat, places: Places) -> Nat { votes.mul(Nat.from_u64(u64(10.pow(places)))) }

// Rounds `votes / scale` to the nearest figure, with a half going up.
pub fn nearest(votes: Nat, scale: Nat, places: Places) -> Figure {
  claim result.places == places and result.is_nearest(votes, scale)

  exact = in_steps(votes, places)
  division = exact.add(exact).add(scale).div_rem(scale.add(scale)) else panic("a scale isn't zero")
  Figure { steps: division.quotient, places }
}

fn needs_rounding(votes: Nat, scale: Nat, places: Places) -> Bool {
  nearest(votes, scale, places).steps.mul(scale).compare(in_steps(votes, places)) != 0
}

// What's left of the ballots cast after these two figures.
fn rest_of(cast: Nat, one: Figure, other: Figure) -> Figure {
  proved require one.steps.value() + other.steps.value() <= cast.value() * 10.pow(one.places)

  steps = in_steps(cast, one.places).checked_sub(one.steps.add(other.steps))
  Figure { steps: steps else panic("two figures are within the total"), places: one.places }
}

// The figures of a balance that may have to give way.
pub type Part = held | exhausted

pub type Direction = up | down

// Says which figure gave way, and which side of the exact votes it's on.
pub data Adjustment { part: Part, direction: Direction }

// Returns none if this is the nearest figure to the part's votes.
fn Figure.adjustment(self, part: Part, votes: Nat, scale: Nat) -> Adjustment? {
  claim (result is none) == @is_nearest(votes, scale)
  claim if result is some(adjustment) {
    adjustment.part == part and (adjustment.direction == :up) == (@excess(votes, scale) > 0)
  }

  order = @steps.compare(nearest(votes, scale, @places).steps)
  if order == 0 { return none }
  Adjustment { part, direction: if order > 0 { :up } else { :down } }
}

pub data Balance {
  held: Figure,
  transferred: Figure,
  exhausted: Figure,
  adjustment: Adjustment? = none,
}

spec fn Balance.adds_up_to(self, cast: Int, places: Places) -> Bool {
  @held.places == places
    and @transferred.places == places
    and @exhausted.places == places
    and @held.steps.value() + @transferred.steps.value() + @exhausted.steps.value()
      == cast * 10.pow(places)
}

// The three nearest figures can miss the ballots cast by a step, which would show a vote being lost
// or invented. Then held gives way, or exhausted if held needs no rounding, and `adjustment` marks
// it. Transferred never does, since it's read out beside the votes of the candidate who went out.
pub fn balance(exact: Totals, places: Places) -> Balance {
  spec all_nearest = Balance {
    held: nearest(exact.held, exact.scale, places),
    transferred: nearest(exact.transferred, exact.scale, places),
    exhausted: nearest(exact.exhausted, exact.scale, places),
  }

  // No vote is shown as lost or invented.
  claim result.adds_up_to(exact.cast, places)

  // Every figure is the nearest, unless those don't add up. Then held or exhausted isn't.
  spec is_held_nearest = result.held.is_nearest(exact.held, exact.scale)
  spec is_exhausted_nearest = result.exhausted.is_nearest(exact.exhausted, exact.scale)
  claim result.transferred.is_nearest(exact.transferred, exact.scale)
  claim is_held_nearest or is_exhausted_nearest
  claim if all_nearest.adds_up_to(exact.cast, places) { is_held_nearest and is_exhausted_nearest }

  // Even that one is out by less than a step, so a figure that needs no rounding is shown as it is.
  claim result.held.is_within_a_step(exact.held, exact.scale)
  claim result.exhausted.is_within_a_step(exact.exhausted, exact.scale)

  // A figure is pointed out exactly when it isn't the nearest, as "up" if it's above the votes.
  claim match result.adjustment {
    none => is_held_nearest and is_exhausted_nearest
    some(Adjustment { part: :held, direction }) => not is_held_nearest
      and (direction == :up) == (result.held.excess(exact.held, exact.scale) > 0)
    some(Adjustment { part: :exhausted, direction }) => not is_exhausted_nearest
      and (direction == :up) == (result.exhausted.excess(exact.exhausted, exact.scale) > 0)
  }

  held = nearest(exact.held, exact.scale, places)
  transferred = nearest(exact.transferred, exact.scale, places)
  exhausted = nearest(exact.exhausted, exact.scale, places)
  part: Part = if needs_rounding(exact.held, exact.scale, places) { :held } else { :exhausted }

  // That part gets what the other two leave, which is its nearest figure whenever those add up.
  (votes, other) = if part == :held { (exact.held, exhausted) } else { (exact.exhausted, held) }
  spec other_votes = if part == :held { exact.exhausted } else { exact.held }
  proof two_fit(other, other_votes, transferred, exact.transferred, exact.scale, exact.cast)
  rest = rest_of(Nat.from_u64(u64(exact.cast)), other, transferred)
  proof if part == :held { never_a_step_short(rest, votes, exact.scale) }

  figures = Balance {
    held: if part == :held { rest } else { held },
    transferred,
    exhausted: if part == :exhausted { rest } else { exhausted },
    adjustment: rest.adjustment(part, votes, exact.scale),
  }

  proof excesses_cancel(figures, exact, places)
  figures
}
