// The chance of each board, and the sums that are done with those.
import ./election { Board, Candidate }
import ./fraction { Fraction }
import ./ratio { Ratio, one, total, zero }
import ./rules { Event }

part proofs/odds

// The chance of each board that's still possible.
pub type Odds = Map<Board, Fraction>

spec fn if_it_happens(event: Event, board: Board, chance: Ratio) -> Ratio {
  if event.happens_with(board) { chance } else { zero() }
}

spec fn terms(entries: [MapEntry<Board, Fraction>], event: Event) -> [Ratio] {
  entries.map(entry => if_it_happens(event, entry.key, entry.value.exact()))
}

// The chances of all the boards with which the event happens, added up.
pub spec fn chance_in(odds: Odds, event: Event) -> Ratio {
  opaque
  total(terms(odds.entry_list(), event))
}

// The chance that's listed for a board is the one that the claims speak of.
pub proof fn chance_of_board(odds: Odds, board: Board) {
  claim chance_in(odds, :board(board)) == (odds.get(board)?.exact() else zero())

  entries = terms(odds.entry_list(), :board(board))
  unfold chance_in(odds, :board(board))
  if odds.position(board) is some(at) {
    ratio.total_without(entries, at)
    ratio.total_of_zeros(entries.without(at))
    ratio.zero_adds_nothing(entries[at])
  } else {
    ratio.total_of_zeros(entries)
  }
}

pub fn certainty_of(board: Board) -> Odds {
  claim every event: Event { chance_in(result, event) == event.given(board) }
  claim result.size == 1 and result.has(board)

  var odds = Odds()
  add_chance(edit odds, board, Fraction.whole(1))
  proof one_board_alone()
  odds
}

fn add_chance(edit odds: Odds, board: Board, chance: Fraction) {
  claim every event: Event {
    chance_in(odds, event)
      == chance_in(old odds, event).plus(if_it_happens(event, board, chance.exact()))
  }

  edit sum = odds.get_or_insert(board, Fraction.whole(0))
  sum = sum.add(chance)
  prove every event: Event {
    chance_in(odds, event)
      == chance_in(old odds, event).plus(if_it_happens(event, board, chance.exact()))
  } by {
    entry_grows(old odds, odds, board, chance.exact(), event)
  }
}

// Adds the odds of a branch that's taken one time in `parts`.
pub fn add_share(edit odds: Odds, branch: Odds, parts: Size) {
  require parts > 0
  claim every event: Event {
    chance_in(odds, event) == chance_in(old odds, event).plus(chance_in(branch, event).over(parts))
  }

  claim every board: Board {
    odds.has(board) == ((old odds).has(board) or branch.has(board))
  }

  prove every event: Event {
    chance_in(odds, event) == chance_in(odds, event).plus(zero().over(parts))
  } by {
    ratio.zero_has_no_parts(parts)
    ratio.zero_adds_nothing(chance_in(odds, event))
  }

  for at in 0..branch.size {
    invariant every event: Event {
      chance_in(odds, event) == chance_in(old odds, event)
        .plus(total(terms(branch.entry_list()[..at], event)).over(parts))
    }

    invariant every board: Board {
      odds.has(board)
        == ((old odds).has(board) or branch.position(board) is some(found) and found < at)
    }

    add_chance(edit odds, branch.key_at(at), branch.value_at(at).divided_by(parts))
    prove every event: Event {
      chance_in(odds, event) == chance_in(old odds, event)
        .plus(total(terms(branch.entry_list()[..at + 1], event)).over(parts))
    } by {
      one_more_share(chance_in(old odds, event), branch.entry_list(), at, parts, event)
    }
  }
}

pub fn seat_chance(odds: Odds, candidate: Candidate) -> Fraction {
  claim result.exact() == chance_in(odds, :seat(candidate))

  var sum = Fraction.whole(0)
  for at in 0..odds.size {
    invariant sum.exact() == total(terms(odds.entry_list()[..at], :seat(candidate)))

    proof one_more_term(odds.entry_list(), at, :seat(candidate))
    proof ratio.zero_adds_nothing(sum.exact())
    if odds.key_at(at).has(candidate) { sum = sum.add(odds.value_at(at)) }
  }

  sum
}
