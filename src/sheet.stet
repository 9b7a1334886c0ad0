// Writes out one count round by round, given who has lost the lots so far.
import ./count { Count, Tally, last_placed }
import ./decimals { Places }
import ./draws
import ./election { Candidate, Election, find_candidate }
import ./layout { heading, indented_table }
import ./notation { Exact, Notation, Rounded }

// A name was given as the loser of a lot that it couldn't have lost.
pub type WrongLoser = not_tied(name: Text, tied: Text) | no_lot_left(name: Text)

pub fn WrongLoser.message(self) -> Text {
  match self {
    :not_tied(name, tied) => "\"{name}\" isn't in the tie between {tied}"
    :no_lot_left(name) => "the count ends with no lot for \"{name}\" to lose"
  }
}

fn standings(election: Election, count: Count, notation: any Notation) -> Text {
  tally = count.tally()
  var rows = List<List<Text>>()
  for candidate, standing in count.standings {
    votes = notation.figure(tally.held[candidate], tally.scale)
    match standing {
      :hopeful => rows.push([election.names[candidate], votes])
      :elected => rows.push([election.names[candidate], votes, "elected"])
      :eliminated => {}
    }
  }

  indented_table(rows, [:left, notation.alignment()])
}

// Names all who are last, and then those who stay in the tie after each round that narrows it.
// `rounds` has the votes as each round began. They're all level in the last, which is this one.
fn tie_for_last(election: Election, rounds: [Tally], last: [Candidate]) -> Text {
  indexes = List.filled_by(rounds.size, index => index)
  looked_at: List<Int> = match election.tie_rule {
    :lot => []
    :backward => indexes.reversed()
    :forward => indexes
  }

  var text = "  Tied for last: {election.names_of(last)}.\n", tied = copy last
  for index in looked_at {
    fewest = last_placed(tied, rounds[index].held)
    if fewest != tied {
      text += "  Fewest in round {index + 1}: {election.names_of(fewest)}.\n"
    }

    tied = fewest
  }

  text
}

fn find_loser(election: Election, tied: [Candidate], name: Str) -> Candidate {
  if find_candidate(election.names, name) is some(loser) and tied.has(loser) { return loser }

  fail WrongLoser.not_tied(name, election.names_of(tied))
}

// `text` has the heading and the rounds, and then the board unless they stop at a lot.
pub type Sheet { pub readonly text: Text, at_lot: Count? }
  claim if @at_lot is some(count) { count.position().is_at_stop() }

// Says whether the lot needs witnesses, if the rounds stop at one. This follows every later draw,
// so it can take very long.
pub fn Sheet.advice(self) -> Text? {
  claim terminates

  count = try @at_lot
  followed = draws.follow_from(count)
  :tie(id) = followed.first else panic("the count is at a tie")
  match followed.verdict(id) {
    :decisive => "A lot is needed. It changes the odds, so members should witness it."
    :neutral => "A lot is needed. It changes no odds, though a later draw still decides the board."
    :harmless => "A lot is needed. It's harmless: the board is the same however it falls."
  }
}

// Stops at the board, or at the first tie that `losers` doesn't settle. Votes are written as exact
// fractions unless `places` is given.
pub fn write(election: Election, losers: [Text], places: Places? = none) -> Sheet {
  claim terminates

  match places {
    none => write_in(Exact {}, election, losers)
    some(digits) => write_in(Rounded { places: digits }, election, losers)
  }
}

fn write_in(notation: any Notation, election: Election, losers: [Text]) -> Sheet {
  var count = Count.start(election), lots_drawn = 0
  var rounds: List<Tally> = [count.tally()]
  var text = "{heading(election)}\nRound 1\n{standings(election, count, notation)}"
  loop {
    decreases count.position().moves_left()

    match count.next_step() {
      :elect(winner) => {
        text += "  {election.names[winner]} has a quota, and is elected.\n"
        count.elect(winner)
      }
      :eliminate(loser) => {
        last = count.last_hopefuls()
        text += if last.size == 1 {
          "  {election.names[loser]} is last, and is out.\n"
        } else {
          "{tie_for_last(election, rounds, last)}  {election.names[loser]} is out.\n"
        }

        count.eliminate(loser)
      }
      :draw(tied) if not count.voteless_losers().is_empty() => {
        text += "  {election.names_of(tied)} have no votes, and all go out in any order.\n"
        count.eliminate_voteless(count.voteless_losers())
      }
      :draw(tied) => {
        text += tie_for_last(election, rounds, count.last_hopefuls())
        name = losers.get(lots_drawn)
          else return Sheet { text: text + notation.balance(count.totals()), at_lot: count }

        loser = find_loser(election, tied, name)
        text += "  {election.names[loser]} loses the lot, and is out.\n"
        count.lose_lot(loser)
        lots_drawn += 1
      }
      :transfer => {
        text += notation.balance(count.totals())
        count.transfer()
        rounds.push(count.tally())
        text += "\nRound {rounds.size}\n{standings(election, count, notation)}"
      }
      :finish(board) => {
        if losers.get(lots_drawn) is some(name) { fail WrongLoser.no_lot_left(name) }
        text += "{notation.balance(count.totals())}\nThe board: {election.names_of(board)}\n"
        return Sheet { text, at_lot: none }
      }
    }
  }
}
