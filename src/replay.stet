// Takes one count through its rounds, given who has lost the lots so far, and records what happens.
import ./count { Count, Standing, Tally, Totals, last_placed }
import ./election { Board, Candidate, Election, TieRule, find_candidate }

// Something that the tellers would read out during a round.
pub type Announcement =
  | has_quota(Candidate)
  | is_last(Candidate)
  | tied_for_last(List<Candidate>)
  | fewest_in_round(number: Int, List<Candidate>)  // those who stay in the tie
  | out_by_earlier_rounds(Candidate)
  | lost_lot(Candidate)
  | voteless_out(List<Candidate>)

// How things stood as a round began.
pub data Opening { standings: List<Standing>, tally: Tally }

// `totals` is from the end of the round, before the votes move on.
pub data RoundRecord { opening: Opening, announcements: List<Announcement>, totals: Totals }

// The rounds stop at the board, or at a lot that hasn't been drawn yet.
pub type Outcome = board(Board) | lot(Count)

pub type Replay { pub readonly rounds: List<RoundRecord>, pub readonly outcome: Outcome }
  claim if @outcome is :lot(count) { count.position().is_at_stop() }

// A name was given as the loser of a lot that it couldn't have lost.
pub type WrongLoser = not_tied(name: Text, tied: Text) | no_lot_left(name: Text)

pub fn WrongLoser.message(self) -> Text {
  match self {
    :not_tied(name, tied) => "\"{name}\" isn't in the tie between {tied}"
    :no_lot_left(name) => "the count ends with no lot for \"{name}\" to lose"
  }
}

// The names after `--lost`, which the lots use up in order.
type Losers { names: [Text], used: Size = 0 }

// Returns none if there are no names left.
fn Losers.next_among(edit self, election: Election, tied: [Candidate]) -> Candidate? {
  name = try @names.get(@used)
  if find_candidate(election.names, name) is some(loser) and tied.has(loser) {
    @used += 1
    return loser
  }

  fail WrongLoser.not_tied(name, election.names_of(tied))
}

fn Losers.check_all_used(self) {
  if @names.get(@used) is some(name) { fail WrongLoser.no_lot_left(name) }
}

// The rounds that are over, and the one that's under way.
type Recorder {
  tie_rule: TieRule,
  earlier: List<RoundRecord> = [],
  opening: Opening,
  announcements: List<Announcement> = [],
}

fn opening_of(count: Count) -> Opening {
  Opening { standings: count.standings, tally: count.tally() }
}

fn Recorder.announce(edit self, take announcement: Announcement) {
  @announcements.push(announcement)
}

// Names all who are last, and then those who stay in the tie after each round that narrows it.
fn Recorder.announce_tie(edit self, last: [Candidate]) {
  indexes = List.filled_by(@earlier.size, index => index)
  looked_at: List<Int> = match @tie_rule {
    :lot => []
    :backward => indexes.reversed()
    :forward => indexes
  }

  @announce(:tied_for_last(last))
  var tied = copy last
  for index in looked_at {
    fewest = last_placed(tied, @earlier[index].opening.tally.held)
    if fewest != tied { @announce(:fewest_in_round(index + 1, fewest)) }
    tied = fewest
  }
}

// For a candidate who goes out with no lot.
fn Recorder.announce_loser(edit self, loser: Candidate, last: [Candidate]) {
  if last.size == 1 {
    @announce(:is_last(loser))
  } else {
    @announce_tie(last)
    @announce(:out_by_earlier_rounds(loser))
  }
}

fn Recorder.next_round(edit self, take totals: Totals, take next: Opening) {
  opening = replace(edit @opening, next)
  @earlier.push(RoundRecord { opening, announcements: replace(edit @announcements, []), totals })
}

fn Recorder.finish(take self, take totals: Totals) -> List<RoundRecord> {
  var rounds = take @earlier
  rounds.push(RoundRecord { opening: take @opening, announcements: take @announcements, totals })
  rounds
}

pub fn Replay.new(election: Election, lost: [Text]) -> Replay {
  claim terminates

  var count = Count.start(election), losers = Losers { names: lost }
  var recorder = Recorder { tie_rule: election.tie_rule, opening: opening_of(count) }
  loop {
    decreases count.position().moves_left()

    match count.next_step() {
      :elect(winner) => {
        recorder.announce(:has_quota(winner))
        count.elect(winner)
      }
      :eliminate(loser) => {
        recorder.announce_loser(loser, count.last_hopefuls())
        count.eliminate(loser)
      }
      :draw(tied) if not count.voteless_losers().is_empty() => {
        recorder.announce(:voteless_out(tied))
        count.eliminate_voteless(count.voteless_losers())
      }
      :draw(tied) => {
        recorder.announce_tie(count.last_hopefuls())
        loser = losers.next_among(election, tied)
          else return Replay { rounds: recorder.finish(count.totals()), outcome: :lot(count) }

        recorder.announce(:lost_lot(loser))
        count.lose_lot(loser)
      }
      :transfer => {
        totals = count.totals()
        count.transfer()
        recorder.next_round(totals, opening_of(count))
      }
      :finish(board) => {
        losers.check_all_used()
        return Replay { rounds: recorder.finish(count.totals()), outcome: :board(board) }
      }
    }
  }
}
