part of odds

proof fn one_board_alone() {
  claim zero().plus(zero()) == zero() and zero().plus(one()) == one()
}

proof fn one_more_term(entries: [MapEntry<Board, Fraction>], at: Int, event: Event) {
  require 0 <= at < entries.size
  claim total(terms(entries[..at + 1], event)) == total(terms(entries[..at], event))
    .plus(if_it_happens(event, entries[at].key, entries[at].value.exact()))
}

proof fn one_more_share(
  base: Ratio,
  entries: [MapEntry<Board, Fraction>],
  at: Int,
  parts: Int,
  event: Event,
) {
  require 0 <= at < entries.size, parts > 0
  claim base.plus(total(terms(entries[..at + 1], event)).over(parts))
    == base
      .plus(total(terms(entries[..at], event)).over(parts))
      .plus(if_it_happens(event, entries[at].key, entries[at].value.exact().over(parts)))

  done = total(terms(entries[..at], event))
  term = if_it_happens(event, entries[at].key, entries[at].value.exact())
  ratio.zero_has_no_parts(parts)
  ratio.over_distributes(done, term, parts)
  ratio.plus_in_any_order(base, done.over(parts), term.over(parts))
}

proof fn entry_grows(before: Odds, after: Odds, board: Board, extra: Ratio, event: Event) {
  require after.has(board)
  require identical(after.entry_list(), map_with_entry(before.entry_list(), board, after[board]))
  require after[board].exact() == (before.get(board)?.exact() else zero()).plus(extra)
  claim chance_in(after, event) == chance_in(before, event).plus(if_it_happens(event, board, extra))

  was = terms(before.entry_list(), event)
  term = if_it_happens(event, board, extra)
  unfold chance_in(before, event)
  unfold chance_in(after, event)
  ratio.zero_adds_nothing(zero())
  ratio.zero_adds_nothing(extra)
  if before.position(board) is some(at) {
    prove terms(after.entry_list(), event) == was.with_item_at(at, was[at].plus(term))
    ratio.total_grows(was, at, term)
  } else {
    prove terms(after.entry_list(), event) == was + [term]
  }
}

pub proof fn equal_odds(a: Odds, b: Odds, event: Event) {
  require a == b
  claim chance_in(a, event) == chance_in(b, event)

  permutation_of_equal_maps(a, b)
  permutation_map(
    a.entry_list(),
    b.entry_list(),
    entry => if_it_happens(event, entry.key, entry.value.exact()),
  )
  ratio.total_in_any_order(terms(a.entry_list(), event), terms(b.entry_list(), event))
}

pub proof fn only_board(odds: Odds, board: Board, event: Event) {
  require every listed, _ in odds { listed == board }
  require chance_in(odds, :any_board) == one()
  claim chance_in(odds, event) == event.given(board)

  unfold chance_in(odds, event)
  unfold chance_in(odds, :any_board)
  if not event.happens_with(board) { ratio.total_of_zeros(terms(odds.entry_list(), event)) }
}
