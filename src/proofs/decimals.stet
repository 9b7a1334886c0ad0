part of decimals

// If votes need rounding, no figure is a whole step below them.
proof fn never_a_step_short(figure: Figure, votes: Nat, scale: Nat) {
  require scale.value() > 0, needs_rounding(votes, scale, figure.places)
  claim figure.excess(votes, scale) != -scale.value()
}

// Two nearest figures only overshoot the total if their votes are all of it, and both are rounded.
proof fn two_fit(one: Figure, votes: Nat, other: Figure, other_votes: Nat, scale: Nat, cast: Int) {
  require one.places == other.places,
    one.is_nearest(votes, scale),
    other.is_nearest(other_votes, scale)
  require votes.value() + other_votes.value() <= cast * scale.value()
  require votes.value() + other_votes.value() < cast * scale.value()
    or one.excess(votes, scale) == 0
  claim one.steps.value() + other.steps.value() <= cast * 10.pow(one.places)

  prove (one.steps.value() + other.steps.value()) * scale.value()
    < (cast * 10.pow(one.places) + 1) * scale.value()
}

// If three figures add up to the ballots cast, what one has too much the others have too little.
proof fn excesses_cancel(figures: Balance, exact: Totals, places: Places) {
  require figures.adds_up_to(exact.cast, places)
  claim figures.held.excess(exact.held, exact.scale)
      + figures.transferred.excess(exact.transferred, exact.scale)
      + figures.exhausted.excess(exact.exhausted, exact.scale)
    == 0
}
