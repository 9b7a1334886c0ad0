// A slow count, written from the rules. It moves single ballots, merges nothing, and has its own
// arithmetic.
import ../draws { Verdict }
import ../election { Board, Candidate, Election, Ranking, TieRule }
import ./value { Value, ratio, whole }

pub data SingleBallot { ranking: Ranking, value: Value }

data Room {
  ballots: List<SingleBallot>,
  running: List<Candidate>,
  winners: Board,
  seats: Int,
  quota: Int,
  tie_rule: TieRule,
}

pub type Event =
  | elect(List<Candidate>)
  | eliminate(Candidate)
  | draw(tied: List<Candidate>, loser: Candidate)
  // a draw among candidates with no votes, when none is needed
  | voteless_out(tied: List<Candidate>)
  | finish

// An earlier round narrowed a tie to these candidates.
pub data Look { round_number: Int, fewest: List<Candidate> }

// How things stood as a round began, and what it decided.
pub data Round {
  losers: List<Candidate>,  // of the lots so far
  running: List<Candidate>,
  winners: Board,
  quota: Int,
  votes: Map<Candidate, Value>,
  exhausted: Value,
  ballots: List<SingleBallot>,
  last: List<Candidate> = [],  // if someone has to go out
  looks: List<Look> = [],
  event: Event,
}

// One way for all the lots to fall: who lost each, and how it ends. Its chance is 1 in `one_in`.
pub data History { losers: List<Candidate>, one_in: Int, board: Board, rounds: List<Round> }

pub fn History.shown_rounds(self) -> List<Round> { as_shown(@rounds) }

// The rounds that members are shown, where candidates with no votes go out in a single round.
fn as_shown(rounds: [Round]) -> List<Round> {
  var shown = List<Round>(), at = 0
  while rounds.get(at) is some(round) {
    shown.push(round)
    at += if round.event is :voteless_out(tied) { tied.size } else { 1 }
  }

  shown
}

// A tie that members are told of. The lots among candidates with no votes count as one, with the
// first of their losers.
pub data Lot { round_number: Int, round: Round, loser: Candidate }

pub fn History.lots(self) -> List<Lot> {
  var lots = List<Lot>()
  for at, round in @shown_rounds() {
    if round.event is :draw(_, _) | :voteless_out(_) {
      lots.push(Lot { round_number: at + 1, round, loser: @losers[round.losers.size] })
    }
  }

  lots
}

// Two ways of reaching a lot are one tie if they agree on all of this.
pub data Situation {
  running: List<Candidate>,
  winners: Board,
  votes_by_ranking: Map<Ranking, Text>,
  behind: List<(Candidate, Candidate)>,  // each pair in which the rounds put the first lower
}

pub fn History.situation(self, lot: Lot, tie_rule: TieRule) -> Situation {
  shown = @shown_rounds()
  (rounds, now) = (shown[..lot.round_number], lot.round)
  var totals = Map<Ranking, Value>(), behind = List<(Candidate, Candidate)>()
  for ballot in now.ballots.filter(ballot => not ballot.value.is_zero()) {
    edit total =
      totals.get_or_insert(ballot.ranking.filter(each => now.running.has(each)), whole(0))
    total = total.plus(ballot.value)
  }

  for one in now.running {
    for other in now.running {
      apart = rounds.filter_map(round => {
        (its, others) = (round.votes[one], round.votes[other])
        if its.is_below(others) or others.is_below(its) { its.is_below(others) } else { none }
      })

      is_behind = match tie_rule {
        :lot => none
        :backward => apart.last()
        :forward => apart.first()
      }

      if is_behind == true { behind.push((one, other)) }
    }
  }

  votes_by_ranking = Map.of_pairs(totals.map((ranking, total) => (ranking, "{total}")))
  Situation { running: now.running, winners: now.winners, votes_by_ranking, behind }
}

pub fn histories(election: Election) -> List<History> {
  var ballots = List<SingleBallot>()
  for bundle in election.ballots {
    for _ in 0..bundle.copies {
      ballots.push(SingleBallot { ranking: bundle.ranking, value: whole(1) })
    }
  }

  var quota = 1
  while quota * (election.seats + 1) <= ballots.size { quota += 1 }

  running = List.filled_by(election.names.size, at => Candidate(at))
  (seats, tie_rule) = (election.seats, election.tie_rule)
  Room { ballots, running, winners: [], seats, quota, tie_rule }.histories([], 1, [])
}

fn Room.holder(self, ballot: SingleBallot) -> Candidate? {
  ballot.ranking.first_where(candidate => @running.has(candidate))
}

// The votes of `none` are those that are exhausted.
fn Room.votes(self, candidate: Candidate?) -> Value {
  var total = whole(0)
  for ballot in @ballots {
    if @holder(ballot) == candidate { total = total.plus(ballot.value) }
  }

  total
}

fn Room.round(self, losers: List<Candidate>, event: Event) -> Round {
  Round {
    losers,
    running: @running,
    winners: @winners.sorted(),
    quota: @quota,
    votes: Map.of(@running, candidate => (candidate, @votes(candidate))),
    exhausted: @votes(none),
    ballots: @ballots,
    event,
  }
}

fn Room.voteless_all_go(self, last: [Candidate]) -> Bool {
  @winners.size + @running.size - last.size >= @seats and @votes(last[0]).is_zero()
}

fn Room.look_back(self, last: [Candidate], past: [Round]) -> List<Look> {
  if @tie_rule == :lot or @voteless_all_go(last) { return [] }

  earlier = as_shown(past)
  var tied = copy last, looks = List<Look>()
  for step in 0..earlier.size {
    round_number = if @tie_rule == :forward { step + 1 } else { earlier.size - step }
    votes = earlier[round_number - 1].votes
    fewest = tied.filter(one => tied.all(other => not votes[other].is_below(votes[one])))
    if fewest != tied { looks.push(Look { round_number, fewest }) }
    tied = fewest
  }

  looks
}

fn Room.going_out(self, last: [Candidate], tied: [Candidate], loser: Candidate) -> Event {
  if tied.size == 1 { return :eliminate(loser) }
  if @voteless_all_go(last) { :voteless_out(last) } else { :draw(tied, loser) }
}

fn Room.histories(self, losers: List<Candidate>, one_in: Int, past: List<Round>) -> List<History> {
  if @winners.size >= @seats {
    rounds = past + [@round(losers, :finish)]
    return [History { losers, one_in, board: @winners.sorted(), rounds }]
  }

  if @winners.size + @running.size == @seats {
    rounds = past + [@round(losers, :finish)]
    return [History { losers, one_in, board: (@winners + @running).sorted(), rounds }]
  }

  reached = @running.filter(candidate => not @votes(candidate).is_below(whole(@quota)))
  if not reached.is_empty() {
    var next = copy self
    for edit ballot in next.ballots {
      if @holder(ballot) is some(holder) and reached.has(holder) {
        total = @votes(holder)
        ballot.value = ballot.value.times(total.plus(whole(-@quota))).times(total.inverse())
      }
    }

    next.winners.extend(reached)
    next.running.retain(candidate => not reached.has(candidate))
    return next.histories(losers, one_in, past + [@round(losers, :elect(reached))])
  }

  last = @running.filter(one => @running.all(other => not @votes(other).is_below(@votes(one))))
  looks = @look_back(last, past)
  tied = if looks.last() is some(look) { look.fewest } else { last }
  var found = List<History>()
  for loser in tied {
    next = Room { ..self, running: @running.filter(candidate => candidate != loser) }
    lost = if tied.size > 1 { losers + [loser] } else { losers }
    rounds = past + [Round { ..@round(losers, @going_out(last, tied, loser)), last, looks }]
    found.append(next.histories(lost, one_in * tied.size, rounds))
  }

  found
}

// Every history of up to eight candidates has a chance that's a whole number of these parts.
pub const parts = 7 * 7 * 60.pow(7)

pub fn after(all: [History], losers: [Candidate]) -> List<History> {
  all.filter(history => history.losers.first_items(losers.size) == losers)
}

// The chance that it happens, given that the count follows one of these histories.
pub fn chance(given: [History], happens: fn(History) -> Bool) -> Value {
  top = given.sum(history => if happens(history) { parts / history.one_in } else { 0 })
  ratio(top, given.sum(history => parts / history.one_in))
}

// Judges the lot that comes after these have been lost.
pub fn verdict(all: [History], losers: [Candidate]) -> Verdict {
  open = after(all, losers)
  boards = Set.of(open.map(history => history.board))
  if boards.size == 1 { return :harmless }

  for loser in Set.of(open.map(history => history.losers[losers.size])) {
    branch = after(open, losers + [loser])
    for board in boards {
      // If one board gets less likely, another gets more likely.
      was = chance(open, history => history.board == board)
      if was.is_below(chance(branch, history => history.board == board)) { return :decisive }
    }
  }

  :neutral
}
