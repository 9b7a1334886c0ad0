part of draws

proof fn one_more_branch(ties: [Tie], branches: [Branch], at: Int, event: Event) {
  require 0 <= at < branches.size
  claim total(after_each(ties, branches[..at + 1], event)).over(branches.size)
    == total(after_each(ties, branches[..at], event))
      .over(branches.size)
      .plus(reported(ties, branches[at].next, event).over(branches.size))

  done = after_each(ties, branches[..at], event)
  ratio.over_distributes(total(done), reported(ties, branches[at].next, event), branches.size)
}

proof fn new_tie_is_averaged(earlier: [Tie], tie: Tie) {
  require tie.branches.size > 0, every branch in tie.branches { branch.next.is_among(earlier) }
  require every event: Event {
    chance_in(tie.odds, event) == average(after_each(earlier, tie.branches, event))
  }

  claim is_averaged(earlier, tie)
}

// Orders the stops, so that each branch leads to a lower one.
spec fn Stop.rank(self) -> Int {
  if self is :tie(id) { id + 1 } else { 0 }
}

proof fn tie_is_average(draws: Draws, id: TieId, event: Event) {
  require id < draws.ties.size
  claim draws.ties[id].branches.size > 0
  claim every branch in draws.ties[id].branches { branch.next.rank() <= id }
  claim reported(draws.ties, :tie(id), event)
    == average(after_each(draws.ties, draws.ties[id].branches, event))

  tie = draws.ties[id]
  unfold is_averaged(draws.ties[..id], tie)
}

proof fn odds_add_up(draws: Draws, stop: Stop) {
  decreases stop.rank()
  claim if stop.is_among(draws.ties) { reported(draws.ties, stop, :any_board) == ratio.one() }

  if stop is :tie(id) and id < draws.ties.size {
    branches = draws.ties[id].branches
    tie_is_average(draws, id, :any_board)
    prove every branch in branches {
      reported(draws.ties, branch.next, :any_board) == ratio.one()
    } by {
      odds_add_up(draws, branch.next)
    }

    ratio.average_of_equals(after_each(draws.ties, branches, :any_board), ratio.one())
  }
}

// At every stop, and not just the first, the odds are those that the rules give.
pub proof fn odds_follow_rules(draws: Draws, stop: Stop, count: Count, event: Event) {
  require stands_for(draws.ties, stop, count)
  decreases stop.rank()
  claim reported(draws.ties, stop, event) == count.position().chance(event)

  position = count.position()
  if stop is :tie(id) {
    tie = draws.ties[id]
    prove is_followed(draws.ties, tie)
    tie_is_average(draws, id, event)
    prove every branch in tie.branches {
      reported(draws.ties, branch.next, event) == position.eliminate(branch.loser).chance(event)
    } by {
      odds_follow_rules(draws, branch.next, after_lot(count, branch.loser), event)
    }

    prove after_each(draws.ties, tie.branches, event)
      == position.chances_if_out(position.at_risk(), event)
  }
}

proof fn branch_keeps_odds(draws: Draws, id: TieId, at: Int, event: Event) {
  require id < draws.ties.size, 0 <= at < draws.ties[id].branches.size
  require draws.verdict(id) returns _, draws.verdict(id) != :decisive

  spec tie = draws.ties[id]
  spec next = tie.branches[at].next
  claim reported(draws.ties, next, event) == chance_in(tie.odds, event)

  prove is_followed(draws.ties, tie)
  if tie.odds.size == 1 {
    board = tie.odds.key_at(0)
    odds_add_up(draws, :tie(id))
    odds_add_up(draws, next)
    only_board(tie.odds, board, event)
    if next is :tie(later) { only_board(draws.ties[later].odds, board, event) }
  }
}

proof fn listed_board_has_a_chance(draws: Draws, stop: Stop, board: Board) {
  require lists(draws.ties, stop, board)
  decreases stop.rank()
  claim reported(draws.ties, stop, :board(board)).top > 0

  if stop is :tie(id) {
    tie = draws.ties[id]
    tie_is_average(draws, id, :board(board))
    if tie.branches.find_where(branch => lists(draws.ties, branch.next, board)) is some(at) {
      listed_board_has_a_chance(draws, tie.branches[at].next, board)
      ratio.average_is_positive(after_each(draws.ties, tie.branches, :board(board)), at)
    }
  }
}

proof fn listed_by_lots_alone(draws: Draws, by_lot: Draws, start: Position, board: Board) {
  require reported(draws.ties, draws.first, :board(board)) == start.chance(:board(board))
  require reported(by_lot.ties, by_lot.first, :board(board))
    == start.by_lot_alone().chance(:board(board))
  require lists(draws.ties, draws.first, board)
  claim lists(by_lot.ties, by_lot.first, board)

  listed_board_has_a_chance(draws, draws.first, board)
  rules.lots_alone_could_do_it(start, :board(board))
  if by_lot.first is :tie(id) and id < by_lot.ties.size {
    chance_of_board(by_lot.ties[id].odds, board)
  }
}
