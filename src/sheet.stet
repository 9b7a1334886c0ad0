// Writes out one count round by round, for `--rounds`.
import ./count { Count }
import ./decimals { Places }
import ./draws
import ./election { Election }
import ./layout { heading, indented_table }
import ./notation { Exact, Notation, Rounded }
import ./replay { Announcement, Opening, Replay, RoundRecord }

fn standings(election: Election, opening: Opening, notation: any Notation) -> Text {
  var rows = List<List<Text>>()
  for candidate, standing in opening.standings {
    votes = notation.figure(opening.tally.held[candidate], opening.tally.scale)
    match standing {
      :hopeful => rows.push([election.names[candidate], votes])
      :elected => rows.push([election.names[candidate], votes, "elected"])
      :eliminated => {}
    }
  }

  indented_table(rows, [:left, notation.alignment()])
}

fn sentence(election: Election, announcement: Announcement) -> Text {
  match announcement {
    :has_quota(winner) => "{election.names[winner]} has a quota, and is elected."
    :is_last(loser) => "{election.names[loser]} is last, and is out."
    :tied_for_last(last) => "Tied for last: {election.names_of(last)}."
    :fewest_in_round(number, tied) => "Fewest in round {number}: {election.names_of(tied)}."
    :out_by_earlier_rounds(loser) => "{election.names[loser]} is out."
    :lost_lot(loser) => "{election.names[loser]} loses the lot, and is out."
    :voteless_out(losers) =>
      "{election.names_of(losers)} have no votes, and all go out in any order."
  }
}

fn write_rounds(election: Election, rounds: [RoundRecord], notation: any Notation) -> Text {
  var text = heading(election)
  for index, round in rounds {
    text += "\nRound {index + 1}\n{standings(election, round.opening, notation)}"
    for announcement in round.announcements { text += "  {sentence(election, announcement)}\n" }
    text += notation.balance(round.totals)
  }

  text
}

// `text` has the heading and the rounds, and then the board unless they stop at a lot.
pub type Sheet { text: Text, at_lot: Count? }
  claim if @at_lot is some(count) { count.position().is_at_stop() }

// Stops at the board, or at the first tie that `losers` doesn't settle. Votes are written as exact
// fractions unless `places` is given.
pub fn write(election: Election, losers: [Text], places: Places? = none) -> Sheet {
  claim terminates

  replay = Replay(election, losers)
  var text = match places {
    none => write_rounds(election, replay.rounds, Exact {})
    some(digits) => write_rounds(election, replay.rounds, Rounded { places: digits })
  }

  match replay.outcome {
    :lot(count) => Sheet { text, at_lot: count }
    :board(board) => {
      text += "\nThe board: {election.names_of(board)}\n"
      Sheet { text, at_lot: none }
    }
  }
}

// Says whether the lot needs witnesses, if the rounds stop at one. This follows every later draw,
// so it can take very long.
fn Sheet.advice(self) -> Text? {
  claim terminates

  count = try @at_lot
  followed = draws.follow_from(count)
  :tie(id) = followed.first else panic("the count is at a tie")
  match followed.verdict(id) {
    :decisive => "A lot is needed. It changes the odds, so members should witness it."
    :neutral => "A lot is needed. It changes no odds, though a later draw still decides the board."
    :harmless => "A lot is needed. It's harmless: the board is the same however it falls."
  }
}

// Hands over the rounds first, so that they never wait for the advice.
pub fn Sheet.print_with<E>(self, print: fn(Str) fails E) {
  print(@text)
  if @advice() is some(advice) { print("\n{advice}\n") }
}
