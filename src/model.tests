// A slow count, written from the rules. It moves single ballots, merges nothing, and has its own
// arithmetic.
import big { Integer }
import ./election { Board, Candidate, Election, Ranking }

data Value { top: Integer, bottom: Integer }

fn whole(n: Int) -> Value {
  Value { top: Integer.from_int(n), bottom: Integer.from_int(1) }
}

fn Value.plus(self, other: Value) -> Value {
  if @bottom == other.bottom { return Value { top: @top.add(other.top), bottom: @bottom } }
  Value {
    top: @top.mul(other.bottom).add(other.top.mul(@bottom)),
    bottom: @bottom.mul(other.bottom),
  }
}

fn Value.times(self, other: Value) -> Value {
  Value { top: @top.mul(other.top), bottom: @bottom.mul(other.bottom) }
}

fn Value.inverse(self) -> Value { Value { top: @bottom, bottom: @top } }

fn Value.is_below(self, other: Value) -> Bool {
  @top.mul(other.bottom).compare(other.top.mul(@bottom)) < 0
}

data Paper { ranking: Ranking, value: Value }
data Room { papers: List<Paper>, running: List<Candidate>, winners: Board, seats: Int, quota: Int }

// One way for all the lots to fall: who lost each, and how it ends. Its chance is 1 in `one_in`.
pub data History { losers: List<Candidate>, one_in: Int, board: Board }

pub fn histories(election: Election) -> List<History> {
  var papers = List<Paper>()
  for ballot in election.ballots {
    for _ in 0..ballot.copies {
      papers.push(Paper { ranking: ballot.ranking, value: whole(1) })
    }
  }

  var quota = 1
  while quota * (election.seats + 1) <= papers.size { quota += 1 }

  running = List.filled_by(election.names.size, at => Candidate(at))
  Room { papers, running, winners: [], seats: election.seats, quota }.histories([], 1)
}

fn Room.holder(self, paper: Paper) -> Candidate? {
  paper.ranking.first_where(candidate => @running.has(candidate))
}

fn Room.votes(self, candidate: Candidate) -> Value {
  var total = whole(0)
  for paper in @papers {
    if @holder(paper) == candidate { total = total.plus(paper.value) }
  }

  total
}

fn Room.histories(self, losers: List<Candidate>, one_in: Int) -> List<History> {
  if @winners.size >= @seats {
    return [History { losers, one_in, board: @winners.sorted() }]
  }

  if @winners.size + @running.size == @seats {
    return [History { losers, one_in, board: (@winners + @running).sorted() }]
  }

  reached = @running.filter(candidate => not @votes(candidate).is_below(whole(@quota)))
  if not reached.is_empty() {
    var next = copy self
    for edit paper in next.papers {
      if @holder(paper) is some(holder) and reached.has(holder) {
        total = @votes(holder)
        paper.value = paper.value.times(total.plus(whole(-@quota))).times(total.inverse())
      }
    }

    next.winners.extend(reached)
    next.running.retain(candidate => not reached.has(candidate))
    return next.histories(losers, one_in)
  }

  last = @running.filter(one => @running.all(other => not @votes(other).is_below(@votes(one))))
  var found = List<History>()
  for loser in last {
    next = Room { ..self, running: @running.filter(candidate => candidate != loser) }
    found.append(
      next.histories(if last.size > 1 { losers + [loser] } else { losers }, one_in * last.size)
    )
  }

  found
}
