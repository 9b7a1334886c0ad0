// What `--rounds` should print, by the slow count.
import ../decimals { Places }
import ../draws { Verdict }
import ../election { Candidate, Election }
import ../layout { heading, indented_table }
import ./slow_count { Round }
import ./value { Value, whole }

fn figure(votes: Value, places: Places?) -> Text {
  if places is some(digits) { votes.rounded(digits).decimal(digits) } else { "{votes}" }
}

// Rounds held, transferred and exhausted votes to the nearest, and then mends a sum that's wrong.
fn rounded_to_sum(exact: [Value], cast: Int, places: Places) -> List<Value> {
  var parts = exact.map(part => part.rounded(places))
  total = parts[0].plus(parts[1]).plus(parts[2])
  giving_way = if parts[0].equals(exact[0]) { 2 } else { 0 }
  if not total.equals(whole(cast)) {
    step = value.ratio(if total.is_below(whole(cast)) { 1 } else { -1 }, 10.pow(places))
    parts[giving_way] = parts[giving_way].plus(step)
  }

  parts
}

fn standings(election: Election, round: Round, places: Places?) -> Text {
  var rows = List<List<Text>>()
  for candidate, name in election.names {
    if round.winners.has(candidate) {
      rows.push([name, figure(whole(round.quota), places), "elected"])
    }

    if round.votes.get(candidate) is some(votes) { rows.push([name, figure(votes, places)]) }
  }

  indented_table(rows, if places is none { [] } else { [:left, :right] })
}

// Where the votes are once the round has elected or eliminated these candidates.
fn balance(
  election: Election,
  round: Round,
  won: [Candidate],
  lost: [Candidate],
  places: Places?,
) -> Text {
  var held = whole((round.winners.size + won.size) * round.quota)
  var moving = whole(-won.size * round.quota)
  for candidate, votes in round.votes {
    edit total = if won.has(candidate) or lost.has(candidate) { moving } else { held }
    total = total.plus(votes)
  }

  cast = election.ballots_cast()
  exact: List<Value> = [held, moving, round.exhausted]
  parts = if places is some(digits) { rounded_to_sum(exact, cast, digits) } else { exact }
  shown = parts.map(part => figure(part, places))
  var text = "  {shown[0]} held + {shown[1]} transferred + {shown[2]} exhausted = {cast}\n"
  for at, name in ["Held", "Transferred", "Exhausted"] {
    if shown[at] == figure(exact[at], places) { continue }

    direction = if exact[at].is_below(parts[at]) { "up" } else { "down" }
    text += "  {name} is rounded {direction} so that the figures add up.\n"
  }

  text
}

fn tie_for_last(election: Election, round: Round) -> Text {
  var text = "  Tied for last: {election.names_of(round.last)}.\n"
  for look in round.looks {
    text += "  Fewest in round {look.round_number}: {election.names_of(look.fewest)}.\n"
  }

  text
}

fn decision(election: Election, round: Round, places: Places?) -> Text {
  names = election.names
  match round.event {
    :elect(won) => won.map(winner => "  {names[winner]} has a quota, and is elected.\n").join("")
      + balance(election, round, won, [], places)
    :eliminate(loser) if round.last.size > 1 =>
      "{tie_for_last(election, round)}  {names[loser]} is out.\n"
        + balance(election, round, [], [loser], places)
    :eliminate(loser) =>
      "  {names[loser]} is last, and is out.\n" + balance(election, round, [], [loser], places)
    :draw(_, loser) => "  {names[loser]} loses the lot, and is out.\n"
      + balance(election, round, [], [loser], places)
    :voteless_out(last) =>
      "  {election.names_of(last)} have no votes, and all go out in any order.\n"
        + balance(election, round, [], last, places)
    :finish => balance(election, round, [], [], places)
  }
}

table advice_on(verdict: Verdict) -> Str {
  :decisive => "It changes the odds, so members should witness it."
  :neutral  => "It changes no odds, though a later draw still decides the board."
  :harmless => "It's harmless: the board is the same however it falls."
}

// Returns what the slow count would print, for each list of names that `--lost` can be given.
pub fn slow_sheets(election: Election, places: Places?) -> Map<List<Text>, Text> {
  histories = slow_count.histories(election)
  var sheets = Map<List<Text>, Text>()
  for history in histories {
    var text = heading(election), lost = List<Text>()
    for at, round in history.shown_rounds() {
      if at > 0 and round.event == :finish { break }

      text += "\nRound {at + 1}\n{standings(election, round, places)}"
      if round.event is :draw(_, loser) {
        text += tie_for_last(election, round)
        if not sheets.has(lost) {
          advice = advice_on(slow_count.verdict(histories, round.losers))
          sheets[lost] =
            "{text}{balance(election, round, [], [], places)}\nA lot is needed. {advice}\n"
        }

        lost.push(election.names[loser])
      }

      text += decision(election, round, places)
    }

    // Whatever order those with no votes went out in, it has to be the same sheet.
    text += "\nThe board: {election.names_of(history.board)}\n"
    expect sheets.get_or_insert(lost, text) == text
  }

  sheets
}
