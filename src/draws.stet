// Follows every drawing of lots, and visits each situation only once.
import ./count { Count }
import ./election { Board, Candidate, Election, sorting_forgets_order }
import ./fraction { Fraction }

// A position in the list of ties.
pub type TieId = Size

// The chance of each board that's still possible.
pub type Odds = Map<Board, Fraction>

// Where a count stops next.
pub type Stop = board(Board) | tie(TieId)

// One way for a lot to fall.
pub data Branch { loser: Candidate, next: Stop }

pub data Tie { count: Frozen<Count>, branches: List<Branch>, odds: Odds }

// A tie comes after all those that it can lead to.
pub type Draws { pub readonly ties: List<Tie>, pub readonly first: Stop }

// How much a tie matters, the most first.
pub type Verdict =
  | decisive  // The lot changes the odds, so members should witness it.
  | neutral   // The lot changes no odds, but a later one still decides the board.
  | harmless  // The board is the same whatever happens.

type Explorer { ties: List<Tie> = [], seen: Map<Frozen<Count>, TieId> = Map() }

pub fn follow(election: Election) -> Draws { follow_from(Count.start(election)) }

// Reordering the ballots changes no tie and no board's odds, and so nobody's chance.
pub proof fn ballot_order_is_ignored(a: Election, b: Election) {
  require a.names == b.names, a.seats == b.seats, is_permutation(a.ballots, b.ballots)
  claim if follow(a) returns one and follow(b) returns other { identical(one, other) }

  sorting_forgets_order(a, b)
}

pub fn follow_from(take count: Count) -> Draws {
  var explorer = Explorer {}
  count.advance()
  first = explorer.visit(Frozen.of(count))
  Draws { ties: take explorer.ties, first }
}

fn after_lot(count: Count, loser: Candidate) -> Count {
  var next = copy count
  next.lose_lot(loser)
  next.advance()
  next
}

fn Explorer.visit(edit self, count: Frozen<Count>) -> Stop {
  if @seen.get(count) is some(id) { return :tie(id) }

  tied = match count.next_step() {
    :finish(board) => return :board(board)
    :draw(last) => last
    :elect(_) | :transfer | :eliminate(_) => panic("a count only stops at a draw or at its end")
  }

  var branches = List<Branch>()
  for loser in tied {
    branches.push(Branch { loser, next: @visit(Frozen.of(after_lot(count.value, loser))) })
  }

  id = @ties.size
  odds = average_odds(@ties, branches)
  @ties.push(Tie { count, branches, odds })
  @seen[count] = id
  :tie(id)
}

fn odds_at(ties: [Tie], stop: Stop) -> Odds {
  match stop {
    :board(board) => Map.of_pairs([(board, Fraction.whole(1))])
    :tie(id) => ties[id].odds
  }
}

// The lot is fair, so each branch has the same weight.
fn average_odds(ties: [Tie], branches: [Branch]) -> Odds {
  var odds = Odds()
  for branch in branches {
    for board, chance in odds_at(ties, branch.next) {
      edit total = odds.get_or_insert(board, Fraction.whole(0))
      total = total.add(chance.divided_by(branches.size))
    }
  }

  odds
}

pub fn Draws.odds(self, stop: Stop) -> Odds { odds_at(@ties, stop) }

pub fn seat_chance(odds: Odds, candidate: Candidate) -> Fraction {
  var total = Fraction.whole(0)
  for board, chance in odds {
    if board.has(candidate) { total = total.add(chance) }
  }

  total
}

pub fn Draws.verdict(self, id: TieId) -> Verdict {
  tie = @ties[id]
  if tie.odds.size == 1 { return :harmless }
  if tie.branches.all(branch => @odds(branch.next) == tie.odds) { :neutral } else { :decisive }
}

// Returns the chance that each tie comes up at all.
pub fn Draws.tie_chances(self) -> List<Fraction> {
  var chances = List.filled(@ties.size, Fraction.whole(0))
  if @first is :tie(id) { chances[id] = Fraction.whole(1) }
  for id, tie in reverse @ties {
    share = chances[id].divided_by(tie.branches.size)
    for branch in tie.branches {
      if branch.next is :tie(next) { chances[next] = chances[next].add(share) }
    }
  }

  chances
}
