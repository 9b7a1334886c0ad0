// The association's rules, for the claims to hold the code to. Nothing here runs. It takes no
// shortcuts: papers are never merged, numbers are never reduced, and rounds are kept whole.
import ./count { Standing }
import ./election { Election, Ranking, TieRule }
import ./ratio { Ratio, average }

part proofs/looking_back, proofs/rounds, proofs/rules, proofs/voteless

// A ballot, or several identical ones. It's with the first candidate of its ranking.
pub spec data Paper { ranking: Ranking, value: Int }

pub spec fn Paper.is_with(self, candidate: Int) -> Bool {
  @ranking.size > 0 and @ranking[0] == candidate
}

// What each candidate held as a round began.
pub spec data Round { held: List<Int> }

pub spec fn Round.votes(self, candidate: Int) -> Int { @held.get(candidate) else 0 }

pub spec fn Round.is_fewest(self, tied: [Int], candidate: Int) -> Bool {
  every other in tied { @votes(candidate) <= @votes(other) }
}

pub spec fn Round.fewest(self, tied: [Int]) -> [Int] { tied.filter(each => @is_fewest(tied, each)) }

// At each round in turn, only those with the fewest votes stay in the tie.
pub spec fn narrowed(tied: [Int], rounds: [Round]) -> [Int] {
  decreases rounds.size
  claim every each in result { tied.has(each) }

  if rounds.size == 0 { tied } else { narrowed(rounds[0].fewest(tied), rounds[1..]) }
}

// Puts a new round among those that a tie looks at.
pub spec fn with_latest(rounds: [Round], latest: Round, tie_rule: TieRule) -> [Round] {
  claim if tie_rule != :lot {
    result.has(latest) and every round in rounds { result.has(round) }
  }

  match tie_rule {
    :lot => rounds
    :backward => [latest] + rounds
    :forward => rounds + [latest]
  }
}

// A count in progress. A value of `scale` is one vote.
pub spec data Position {
  seats: Int,
  quota: Int,
  standings: List<Standing>,
  papers: List<Paper>,
  scale: Int,
  is_transfer_due: Bool,
  tie_rule: TieRule,
  // The rounds that a tie looks at, in that order. This one is among them, but can't narrow its own
  // tie.
  rounds: List<Round>,
}

pub spec fn droop_quota(cast: Int, seats: Int) -> Int {
  if seats > 0 { cast / (seats + 1) + 1 } else { 0 }
}

pub spec fn start(election: Election) -> Position { before_round_one(election).begin_round() }

pub spec fn before_round_one(election: Election) -> Position {
  Position {
    seats: election.seats,
    quota: droop_quota(election.ballots.sum(ballot => ballot.copies), election.seats),
    standings: election.names.map(_ => Standing.hopeful),
    papers: election.ballots.map(ballot => Paper { ranking: ballot.ranking, value: ballot.copies }),
    scale: 1,
    is_transfer_due: false,
    tie_rule: election.tie_rule,
    rounds: [],
  }
}

pub spec fn Position.is_hopeful(self, candidate: Int) -> Bool {
  @standings.get(candidate) == :hopeful
}

pub spec fn Position.votes(self, candidate: Int) -> Int {
  @papers.sum(paper => if paper.is_with(candidate) { paper.value } else { 0 })
}

// A hopeful with no votes. The rules don't treat them specially, but the code takes a shortcut.
pub spec fn Position.is_voteless(self, candidate: Int) -> Bool {
  @is_hopeful(candidate) and @votes(candidate) == 0
}

pub spec fn Position.number(self, standing: Standing) -> Int {
  @standings.count(each => each == standing)
}

pub spec fn Position.candidates(self) -> [Int] { range_list(0, @standings.size) }

// The seats are full, or those who remain are just enough to fill them.
pub spec fn Position.is_over(self) -> Bool {
  @number(:elected) >= @seats or @number(:elected) + @number(:hopeful) <= @seats
}

// Once it's over, the hopefuls take any seats that are left.
pub spec fn Position.sits(self, candidate: Int) -> Bool {
  @standings.get(candidate) == :elected or (@is_hopeful(candidate) and @number(:elected) < @seats)
}

pub spec fn Position.board(self) -> [Int] { @candidates().filter(each => @sits(each)) }

pub spec fn Position.hopefuls(self) -> [Int] { @candidates().filter(each => @is_hopeful(each)) }

pub spec fn Position.first_with_quota(self) -> Int? {
  @hopefuls().first_where(each => @votes(each) >= @quota * @scale)
}

pub spec fn Position.is_last(self, candidate: Int) -> Bool {
  every other in @hopefuls() { @votes(candidate) <= @votes(other) }
}

pub spec fn Position.last_placed(self) -> [Int] {
  claim every each in result { @is_hopeful(each) }

  @hopefuls().filter(each => @is_last(each))
}

// Those who are last, and whom the earlier rounds don't spare.
pub spec fn Position.at_risk(self) -> [Int] {
  claim every each in result { @is_hopeful(each) }

  narrowed(@last_placed(), @rounds)
}

// `eliminate_one_of` has those who are at risk. It takes a lot unless there's only one.
pub spec type Move = finish | elect(Int) | transfer | eliminate_one_of(List<Int>)

pub spec fn Position.next_move(self) -> Move {
  if @is_over() { return :finish }
  if @first_with_quota() is some(winner) { return :elect(winner) }
  if @is_transfer_due { :transfer } else { :eliminate_one_of(@at_risk()) }
}

pub spec fn Position.may_lose(self, candidate: Int) -> Bool {
  @next_move() is :eliminate_one_of(at_risk) and at_risk.has(candidate)
}

// The count is over, or needs a lot.
pub spec fn Position.is_at_stop(self) -> Bool {
  @is_over() or (@next_move() is :eliminate_one_of(at_risk) and at_risk.size != 1)
}

// Every move lowers this, so every count comes to an end.
pub spec fn Position.moves_left(self) -> Int {
  2 * @number(:hopeful) + if @is_transfer_due { 1 } else { 0 }
}

// Each of the winner's papers goes on at surplus / total of its value, and the others keep theirs.
pub spec fn Position.elect(self, winner: Int) -> Position {
  require @is_hopeful(winner)

  total = @votes(winner)
  surplus = total - @quota * @scale
  Position {
    ..self,
    standings: @standings.with_item_at(winner, :elected),
    papers: @papers.map(paper => Paper {
      ranking: paper.ranking,
      value: paper.value * if paper.is_with(winner) { surplus } else { total },
    }),
    scale: @scale * total,
    is_transfer_due: true,
  }
}

pub spec fn Position.eliminate(self, loser: Int) -> Position {
  require @is_hopeful(loser)
  claim result.number(:hopeful) == @number(:hopeful) - 1
  claim result.number(:elected) == @number(:elected)

  Position { ..self, standings: @standings.with_item_at(loser, :eliminated), is_transfer_due: true }
}

// Strikes out everyone who is elected or eliminated.
pub spec fn still_hopeful(ranking: Ranking, standings: [Standing]) -> Ranking {
  ranking.filter(candidate => standings.get(candidate) == :hopeful)
}

// Each paper goes, at its whole value, to the next hopeful that it names.
pub spec fn Position.move_papers(self) -> Position {
  papers = @papers.map(paper => Paper {
    ranking: still_hopeful(paper.ranking, @standings),
    value: paper.value,
  })

  Position { ..self, papers, is_transfer_due: false }
}

pub spec fn Position.this_round(self) -> Round {
  opaque

  claim every each in 0..@standings.size { result.votes(each) == @votes(each) }

  Round { held: @candidates().map(each => @votes(each)) }
}

pub spec fn Position.begin_round(self) -> Position {
  Position { ..self, rounds: with_latest(@rounds, @this_round(), @tie_rule) }
}

pub spec fn Position.transfer(self) -> Position { @move_papers().begin_round() }

// One has fewer votes than the other in the first of these rounds that separates them.
pub spec fn is_behind(rounds: [Round], one: Int, other: Int) -> Bool {
  first = rounds.first() else return false
  if first.votes(one) == first.votes(other) {
    is_behind(rounds[1..], one, other)
  } else {
    first.votes(one) < first.votes(other)
  }
}

// Both lists of rounds put the hopefuls in the same order, with the same ones level.
pub spec fn order_alike(a: [Round], b: [Round], standings: [Standing]) -> Bool {
  opaque

  claim if a == b { result }

  every one in 0..standings.size {
    every other in 0..standings.size {
      if standings[one] == :hopeful and standings[other] == :hopeful {
        is_behind(a, one, other) == is_behind(b, one, other)
      }
    }
  }
}

// The value of the papers that have the same ranking as the sample.
pub spec fn worth_like(papers: [Paper], sample: Paper) -> Int {
  papers.sum(paper => if paper.ranking == sample.ranking { paper.value } else { 0 })
}

// It's the same situation: every ranking has the same number of votes, however they're bundled and
// whatever their unit, and the rounds put the hopefuls in the same order.
pub spec fn Position.is_like(self, other: Position) -> Bool {
  @seats == other.seats
    and @quota == other.quota
    and @standings == other.standings
    and @is_transfer_due == other.is_transfer_due
    and @tie_rule == other.tie_rule
    and order_alike(@rounds, other.rounds, @standings)
    and @scale > 0
    and other.scale > 0
    and every sample: Paper {
      worth_like(@papers, sample) * other.scale == worth_like(other.papers, sample) * @scale
    }
}

// Something that the members may want the chance of.
pub spec type Event = any_board | board(List<Int>) | seat(Int)

pub spec fn Event.happens_with(self, board: [Int]) -> Bool {
  match self {
    :any_board => true
    :board(wanted) => board == wanted
    :seat(candidate) => board.has(candidate)
  }
}

// Its chance, once the board is known.
pub spec fn Event.given(self, board: [Int]) -> Ratio {
  if @happens_with(board) { ratio.one() } else { ratio.zero() }
}

// The event's chance, when every lot is fair and eliminates one candidate.
pub spec fn Position.chance(self, event: Event) -> Ratio {
  opaque

  decreases (@moves_left(), 1, 0)

  match @next_move() {
    :finish => event.given(@board())
    :elect(winner) => @elect(winner).chance(event)
    :transfer => @transfer().chance(event)
    :eliminate_one_of(at_risk) => average(@chances_if_out(at_risk, event))
  }
}

pub spec fn Position.chances_if_out(self, losers: [Int], event: Event) -> [Ratio] {
  require every loser in losers { @is_hopeful(loser) }
  decreases (@moves_left(), 0, losers.size)
  claim result.size == losers.size

  last = losers.last() else return []
  @chances_if_out(losers[..losers.size - 1], event) + [@eliminate(last).chance(event)]
}

pub spec fn Position.has_chances_of(self, other: Position) -> Bool {
  every event: Event { @chance(event) == other.chance(event) }
}

// The count ends in this board if these candidates go out, one at a time and in this order.
pub spec fn Position.ends_in(self, losers: [Int], board: [Int]) -> Bool {
  opaque

  decreases @moves_left()

  match @next_move() {
    :finish => losers.size == 0 and @board() == board
    :elect(winner) => @elect(winner).ends_in(losers, board)
    :transfer => @transfer().ends_in(losers, board)
    :eliminate_one_of(at_risk) => losers.size > 0
      and at_risk.has(losers[0])
      and @eliminate(losers[0]).ends_in(losers[1..], board)
  }
}
