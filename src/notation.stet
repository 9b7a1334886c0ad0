// The two ways that `--rounds` can write votes.
import big { Nat }
import unicode
import ./count { Totals }
import ./decimals { Adjustment, Places }
import ./fraction { Fraction }

pub trait Notation {
  // Writes `votes / scale`.
  figure(self, votes: Nat, scale: Nat) -> Text

  // How a column of figures is lined up.
  alignment(self) -> unicode.Align

  // Writes the lines that end a round, which show that the votes add up.
  balance(self, totals: Totals) -> Text
}

pub data Exact {}

pub Exact is Notation {
  fn figure(self, votes: Nat, scale: Nat) -> Text { "{Fraction(votes, scale)}" }

  fn alignment(self) -> unicode.Align { :left }

  fn balance(self, totals: Totals) -> Text {
    held = Fraction(totals.held, totals.scale)
    transferred = Fraction(totals.transferred, totals.scale)
    exhausted = Fraction(totals.exhausted, totals.scale)
    sum_line(held, transferred, exhausted, totals.cast)
  }
}

pub data Rounded { places: Places }

pub Rounded is Notation {
  fn figure(self, votes: Nat, scale: Nat) -> Text { "{decimals.nearest(votes, scale, @places)}" }

  fn alignment(self) -> unicode.Align { :right }

  fn balance(self, totals: Totals) -> Text {
    figures = decimals.balance(totals, @places)
    sum = sum_line(figures.held, figures.transferred, figures.exhausted, totals.cast)
    if figures.adjustment is some(adjustment) { sum + adjustment_line(adjustment) } else { sum }
  }
}

fn sum_line<T: Shown>(held: T, transferred: T, exhausted: T, cast: Int) -> Text {
  "  {held} held + {transferred} transferred + {exhausted} exhausted = {cast}\n"
}

fn adjustment_line(adjustment: Adjustment) -> Text {
  part = match adjustment.part {
    :held => "Held"
    :exhausted => "Exhausted"
  }

  "  {part} is rounded {adjustment.direction.name} so that the figures add up.\n"
}
