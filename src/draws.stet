// Follows every drawing of lots, and visits each situation only once.
import ./count { Count }
import ./election { Board, Candidate, Election, sorting_forgets_order }
import ./fraction { Fraction }
import ./odds { Odds, add_share, certainty_of, chance_in, chance_of_board, equal_odds, only_board }
import ./ratio { Ratio, average, total }
import ./rules { Event, Position }

part proofs/draws

// A position in the list of ties.
pub type TieId = Size

// Where a count stops next.
pub type Stop = board(Board) | tie(TieId)

// One way for a lot to fall.
pub data Branch { loser: Candidate, next: Stop }

pub data Tie { count: Frozen<Count>, branches: List<Branch>, odds: Odds }

// The stop is where this count really is.
spec fn stands_for(ties: [Tie], stop: Stop, count: Count) -> Bool {
  match stop {
    :board(board) => count.next_step() returns _ and count.next_step() == :finish(board)
    :tie(id) => id < ties.size and ties[id].count.value == count
  }
}

// The board is among those that are reported as possible from this stop.
spec fn lists(ties: [Tie], stop: Stop, board: Board) -> Bool {
  match stop {
    :board(only) => board == only
    :tie(id) => id < ties.size and ties[id].odds.has(board)
  }
}

// The tie has a branch for each tied candidate, which leads where the count does if they lose. It
// lists all the boards of its branches, and no others.
spec fn is_followed(ties: [Tie], tie: Tie) -> Bool {
  tie.count.next_step() returns _
    and tie.count.next_step() is :draw(tied)
    and tie.branches.size == tied.size
    and (every at, branch in tie.branches {
      branch.loser == tied[at]
        and after_lot(tie.count.value, branch.loser) returns _
        and stands_for(ties, branch.next, after_lot(tie.count.value, branch.loser))
        and covers(tie.odds, ties, branch.next)
    })
    and every board, _ in tie.odds {
      any branch in tie.branches { lists(ties, branch.next, board) }
    }
}

// The odds have every board that the stop lists.
spec fn covers(odds: Odds, ties: [Tie], stop: Stop) -> Bool {
  match stop {
    :board(board) => odds.has(board)
    :tie(id) => id < ties.size and every board, _ in ties[id].odds { odds.has(board) }
  }
}

spec fn Stop.is_among(self, ties: [Tie]) -> Bool {
  if self is :tie(id) { id < ties.size } else { true }
}

// The chance that's reported for the event, from this stop on.
spec fn reported(ties: [Tie], stop: Stop, event: Event) -> Ratio {
  match stop {
    :board(board) => event.given(board)
    :tie(id) => if id < ties.size { chance_in(ties[id].odds, event) } else { ratio.zero() }
  }
}

spec fn after_each(ties: [Tie], branches: [Branch], event: Event) -> [Ratio] {
  branches.map(branch => reported(ties, branch.next, event))
}

// The tie's odds are the average of its branches', which lead to boards or to earlier ties.
spec fn is_averaged(earlier: [Tie], tie: Tie) -> Bool {
  opaque
  tie.branches.size > 0
    and (every branch in tie.branches { branch.next.is_among(earlier) })
    and every event: Event {
      chance_in(tie.odds, event) == average(after_each(earlier, tie.branches, event))
    }
}

// A tie comes after all those that it can lead to.
pub type Draws { pub readonly ties: List<Tie>, pub readonly first: Stop }
  claim every tie in @ties { is_followed(@ties, tie) }
  claim every id, tie in @ties { is_averaged(@ties[..id], tie) }

// How much a tie matters, the most first.
pub type Verdict =
  | decisive  // The lot changes the odds, so members should witness it.
  | neutral   // The lot changes no odds, but a later one still decides the board.
  | harmless  // The board is the same whatever happens.

type Explorer { ties: List<Tie> = [], seen: Map<Frozen<Count>, TieId> = Map() }
  claim every tie in @ties { is_followed(@ties, tie) }
  claim every id, tie in @ties { is_averaged(@ties[..id], tie) }
  claim every count, id in @seen { stands_for(@ties, :tie(id), count.value) }

fn until_first_stop(election: Election) -> Count {
  claim result.position().has_chances_of(rules.start(election))
  claim result.seats == election.seats
  claim result.position().is_at_stop()

  var count = Count.start(election)
  prove every event: Event {
    count.position().chance(event) == rules.start(election).chance(event)
  } by {
    rules.like_chances(count.position(), rules.start(election), event)
  }

  count.advance()
  count
}

pub fn follow(election: Election) -> Draws {
  claim terminates
  claim never panics except ["deep recursion", fraction.divide_exactly, prelude.Slice.sum]
  claim stands_for(result.ties, result.first, until_first_stop(election))

  // The chances are exact: they're what following every draw, one by one, would give.
  claim every event: Event {
    reported(result.ties, result.first, event) == rules.start(election).chance(event)
  }

  follow_from(until_first_stop(election))
}

// Reordering the ballots changes no tie and no board's odds, and so nobody's chance.
pub proof fn ballot_order_is_ignored(a: Election, b: Election) {
  require a.names == b.names, a.seats == b.seats, a.tie_rule == b.tie_rule
  require is_permutation(a.ballots, b.ballots)
  claim if follow(a) returns one and follow(b) returns other { identical(one, other) }

  sorting_forgets_order(a, b)
}

pub fn follow_from(take count: Count) -> Draws {
  proved require count.position().is_at_stop()
  claim stands_for(result.ties, result.first, old count)
  claim every event: Event {
    reported(result.ties, result.first, event) == (old count).position().chance(event)
  } by {
    odds_follow_rules(result, result.first, old count, event)
  }

  var explorer = Explorer {}
  first = explorer.visit(Frozen.of(count))
  Draws { ties: take explorer.ties, first }
}

fn after_lot(count: Count, loser: Candidate) -> Count {
  proved require count.position().may_lose(loser)
  claim result.position().moves_left() < count.position().moves_left()
  claim result.position().has_chances_of(count.position().eliminate(loser))
  claim result.seats == count.seats
  claim result.position().is_at_stop()

  var next = copy count
  next.lose_lot(loser)
  next.advance()
  next
}

fn Explorer.visit(edit self, count: Frozen<Count>) -> Stop {
  proved require count.position().is_at_stop()
  decreases count.position().moves_left()
  claim stands_for(@ties, result, count.value)
  claim @ties.size >= (old @ties).size
  claim every id, tie in old @ties { identical(@ties[id], tie) }

  if @seen.get(count) is some(id) { return :tie(id) }

  tied = match count.next_step() {
    :finish(board) => return :board(board)
    :draw(in_lot) => in_lot
    :elect(_) | :transfer | :eliminate(_) => panic("a count only stops at a draw or at its end")
  }

  var branches = List<Branch>()
  for at, loser in tied {
    invariant branches.size == at
    invariant every done, branch in branches {
      branch.loser == tied[done]
        and after_lot(count.value, branch.loser) returns _
        and stands_for(@ties, branch.next, after_lot(count.value, branch.loser))
    }

    branches.push(Branch { loser, next: @visit(Frozen.of(after_lot(count.value, loser))) })
  }

  id = @ties.size
  odds = average_odds(@ties, branches)
  tie = Tie { count, branches, odds }
  spec earlier = @ties
  proof new_tie_is_averaged(earlier, tie)
  @ties.push(tie)
  @seen[count] = id
  :tie(id)
}

fn odds_at(ties: [Tie], stop: Stop) -> Odds {
  claim every event: Event { chance_in(result, event) == reported(ties, stop, event) }

  match stop {
    :board(board) => certainty_of(board)
    :tie(id) => ties[id].odds
  }
}

// The lot is fair, so each branch has the same weight.
fn average_odds(ties: [Tie], branches: [Branch]) -> Odds {
  proved require every branch in branches { branch.next.is_among(ties) }
  claim every branch in branches { covers(result, ties, branch.next) }
  claim every board, _ in result {
    any branch in branches { lists(ties, branch.next, board) }
  }

  claim every event: Event {
    chance_in(result, event) == average(after_each(ties, branches, event))
  }

  var odds = Odds()
  proof if branches.size > 0 { ratio.zero_has_no_parts(branches.size) }
  for at, branch in branches {
    // The prover can find this by itself, but slowly.
    invariant every done in branches[..at] { covers(odds, ties, done.next) }
    invariant every event: Event {
      chance_in(odds, event)
        == if at == 0 {
          ratio.zero()
        } else {
          total(after_each(ties, branches[..at], event)).over(branches.size)
        }
    }

    add_share(edit odds, odds_at(ties, branch.next), branches.size)
    prove every event: Event {
      chance_in(odds, event)
        == total(after_each(ties, branches[..at + 1], event)).over(branches.size)
    } by {
      one_more_branch(ties, branches, at, event)
    }
  }

  odds
}

pub fn Draws.odds(self, stop: Stop) -> Odds {
  claim every event: Event { chance_in(result, event) == reported(@ties, stop, event) }

  // The chances of the boards add up to 1.
  claim chance_in(result, :any_board) == ratio.one() by { odds_add_up(self, stop) }

  odds_at(@ties, stop)
}

pub fn Draws.verdict(self, id: TieId) -> Verdict {
  // It's each board's odds that count, since a lot may change who sits with whom and nothing else.
  claim (result == :harmless) == (@ties[id].odds.size == 1)
  claim if result != :harmless {
    (result == :neutral)
      == every branch in @ties[id].branches { @odds(branch.next) == @ties[id].odds }
  }

  claim every branch in @ties[id].branches {
    every event: Event {
      result != :neutral or reported(@ties, branch.next, event) == chance_in(@ties[id].odds, event)
    }
  } by {
    if result == :neutral { equal_odds(@odds(branch.next), @ties[id].odds, event) }
  }

  tie = @ties[id]
  if tie.odds.size == 1 { return :harmless }
  if tie.branches.all(branch => @odds(branch.next) == tie.odds) { :neutral } else { :decisive }
}

// Returns the chance that each tie comes up at all.
pub fn Draws.tie_chances(self) -> List<Fraction> {
  var chances = List.filled(@ties.size, Fraction.whole(0))
  if @first is :tie(id) { chances[id] = Fraction.whole(1) }
  for id, tie in reverse @ties {
    share = chances[id].divided_by(tie.branches.size)
    for branch in tie.branches {
      if branch.next is :tie(next) { chances[next] = chances[next].add(share) }
    }
  }

  chances
}

// One way to finish a count by the rules: who goes out, in order, and the board that results.
pub spec data Ending { losers: List<Int>, board: Board }

// However the lots fall, the board is one that was listed.
pub proof fn no_board_is_missed(
  draws: Draws,
  stop: Stop,
  count: Count,
  losers: [Int],
  board: Board,
) {
  require stands_for(draws.ties, stop, count), count.position().ends_in(losers, board)
  claim lists(draws.ties, stop, board)

  rules.every_ending_has_a_chance(count.position(), losers, board)
  odds_follow_rules(draws, stop, count, :board(board))
  if stop is :tie(id) { chance_of_board(draws.ties[id].odds, board) }
}

// Each board that's listed has a different candidate in each of the seats.
pub proof fn boards_fill_the_seats(draws: Draws, stop: Stop, count: Count, board: Board) {
  require stands_for(draws.ties, stop, count), lists(draws.ties, stop, board)
  decreases stop.rank()
  claim board.size == count.seats and every at in 1..board.size { board[at - 1] < board[at] }

  if stop is :tie(id) {
    tie = draws.ties[id]
    prove is_followed(draws.ties, tie)
    tie_is_average(draws, id, :any_board)
    if tie.branches.first_where(branch => lists(draws.ties, branch.next, board)) is some(branch) {
      boards_fill_the_seats(draws, branch.next, after_lot(count, branch.loser), board)
    }
  }
}

// Any two ways of settling a harmless tie, and the ties after it, end in the same board.
pub proof fn harmless_means_one_board(draws: Draws, id: TieId, one: Ending, other: Ending) {
  require id < draws.ties.size, draws.verdict(id) == :harmless
  require draws.ties[id].count.position().ends_in(one.losers, one.board)
  require draws.ties[id].count.position().ends_in(other.losers, other.board)
  claim one.board == other.board

  no_board_is_missed(draws, :tie(id), draws.ties[id].count.value, one.losers, one.board)
  no_board_is_missed(draws, :tie(id), draws.ties[id].count.value, other.losers, other.board)
}

// Whoever is made to lose a lot that has no witnesses, every board and every candidate keeps the
// chance that the rules gave it.
pub proof fn rigging_gains_nothing(draws: Draws, id: TieId, loser: Int, event: Event) {
  spec position = draws.ties[id].count.position()

  require id < draws.ties.size, draws.verdict(id) returns _, draws.verdict(id) != :decisive
  require position.may_lose(loser)

  claim position.eliminate(loser).chance(event) == position.chance(event)

  tie = draws.ties[id]
  prove is_followed(draws.ties, tie)
  odds_follow_rules(draws, :tie(id), tie.count.value, event)
  if position.at_risk().find(loser) is some(at) {
    branch = tie.branches[at]
    branch_keeps_odds(draws, id, at, event)
    odds_follow_rules(draws, branch.next, after_lot(tie.count.value, branch.loser), event)
  }
}

// Whichever rounds led to a tie's situation, those in its lot were level in all of them.
pub proof fn no_round_separates_a_lot(
  draws: Draws,
  id: TieId,
  position: Position,
  one: Branch,
  other: Branch,
) {
  require id < draws.ties.size, draws.ties[id].count.position().is_like(position)
  require draws.ties[id].branches.has(one), draws.ties[id].branches.has(other)
  claim every round in position.rounds { round.votes(one.loser) == round.votes(other.loser) }

  prove is_followed(draws.ties, draws.ties[id])

  rules.like_moves(draws.ties[id].count.position(), position)
  prove every round in position.rounds { round.votes(one.loser) == round.votes(other.loser) } by {
    rules.narrowed_are_level(position.last_placed(), position.rounds, round, one.loser, other.loser)
  }
}

// Looking back never gives a board that lots alone couldn't.
pub proof fn looking_back_adds_no_board(election: Election, by_lot: Election, board: Board) {
  require by_lot.names == election.names, by_lot.ballots == election.ballots
  require by_lot.seats == election.seats, by_lot.tie_rule == :lot
  require follow(election) returns _, follow(by_lot) returns _
  require lists(follow(election).ties, follow(election).first, board)
  claim lists(follow(by_lot).ties, follow(by_lot).first, board)

  prove rules.start(by_lot) == rules.start(election).by_lot_alone()

  listed_by_lots_alone(follow(election), follow(by_lot), rules.start(election), board)
}
