import ./election { TieRule }
import ./testing/samples {
  Sketch, awkward_elections, close_election, election_of, hard_cases, surplus_election,
}
import ./testing/slow_count { History, Round }
import ./testing/value { Value, whole }

const fractional = "A, B, C; 4: A > B; 2: A > C; A; 2: B; 3: C"
const tied = "A, B, C, D, E; A > C; B > C; 2: C"

// The rounds, and then any advice.
fn printed(election: Election, losers: [Text], places: Places? = none) -> Text {
  sheet = write(election, losers, places)
  if sheet.advice() is some(advice) { "{sheet.text}\n{advice}\n" } else { sheet.text }
}

test "each round shows where the votes are" {
  expect printed(election_of(2, fractional), []) == """
    12 ballots, 3 candidates, 2 seats. The quota is 5.

    Round 1
      A  7
      B  2
      C  3
      A has a quota, and is elected.
      10 held + 2 transferred + 0 exhausted = 12

    Round 2
      A  5      elected
      B  3 1/7
      C  3 4/7
      B is last, and is out.
      8 4/7 held + 3 1/7 transferred + 2/7 exhausted = 12

    The board: A, C

    """
}

test "the sheet stops at the first lot that isn't drawn yet" {
  sheet = printed(election_of(1, tied), [])
  expect sheet.contains("  D, E have no votes, and all go out in any order.\n")
  expect sheet.contains(
    "  Tied for last: A, B.\n  4 held + 0 transferred + 0 exhausted = 4\n\nA lot"
  )
  expect printed(election_of(1, tied), ["B"]).contains("  B loses the lot, and is out.\n")
}

test "it says whether that lot needs witnesses" {
  election = election_of(1, "A, B, C, D; A; B; 3: C; 3: D")
  expect printed(election, []).ends_with("a later draw still decides the board.\n")
  expect printed(election, ["A"]).ends_with("members should witness it.\n")
  expect printed(election_of(1, tied), []).ends_with("the board is the same however it falls.\n")
}

test "a loser has to be in the tie" {
  expect printed(election_of(1, tied), ["C"]) fails :not_tied("C", "A, B")
  expect printed(election_of(1, tied), ["B", "A"]) fails :no_lot_left("A")
}

fn model_figure(votes: Value, places: Places?) -> Text {
  if places is some(digits) { votes.rounded(digits).decimal(digits) } else { "{votes}" }
}

// Rounds held, transferred and exhausted votes to the nearest, and then mends a sum that's wrong.
fn model_rounding(exact: [Value], cast: Int, places: Places) -> List<Value> {
  var parts = exact.map(part => part.rounded(places))
  total = parts[0].plus(parts[1]).plus(parts[2])
  giving_way = if parts[0].equals(exact[0]) { 2 } else { 0 }
  if not total.equals(whole(cast)) {
    step = value.ratio(if total.is_below(whole(cast)) { 1 } else { -1 }, 10.pow(places))
    parts[giving_way] = parts[giving_way].plus(step)
  }

  parts
}

fn model_table(election: Election, round: Round, places: Places?) -> Text {
  var rows = List<List<Text>>()
  for candidate, name in election.names {
    if round.winners.has(candidate) {
      rows.push([name, model_figure(whole(round.quota), places), "elected"])
    }

    if round.votes.get(candidate) is some(votes) { rows.push([name, model_figure(votes, places)]) }
  }

  report.indented_table(rows, if places is none { [] } else { [:left, :right] })
}

// Where the votes are once the round has elected or eliminated these candidates.
fn model_balance(
  election: Election,
  round: Round,
  won: [Candidate],
  lost: [Candidate],
  places: Places?,
) -> Text {
  var held = whole((round.winners.size + won.size) * round.quota)
  var moving = whole(-won.size * round.quota)
  for candidate, votes in round.votes {
    edit total = if won.has(candidate) or lost.has(candidate) { moving } else { held }
    total = total.plus(votes)
  }

  cast = election.ballots_cast()
  exact: List<Value> = [held, moving, round.exhausted]
  parts = if places is some(digits) { model_rounding(exact, cast, digits) } else { exact }
  shown = parts.map(part => model_figure(part, places))
  var text = "  {shown[0]} held + {shown[1]} transferred + {shown[2]} exhausted = {cast}\n"
  for at, name in ["Held", "Transferred", "Exhausted"] {
    if shown[at] == model_figure(exact[at], places) { continue }

    direction = if exact[at].is_below(parts[at]) { "up" } else { "down" }
    text += "  {name} is rounded {direction} so that the figures add up.\n"
  }

  text
}

fn model_tie(election: Election, round: Round) -> Text {
  var text = "  Tied for last: {election.names_of(round.last)}.\n"
  for look in round.looks {
    text += "  Fewest in round {look.round_number}: {election.names_of(look.fewest)}.\n"
  }

  text
}

fn model_decision(election: Election, round: Round, places: Places?) -> Text {
  names = election.names
  match round.event {
    :elect(won) => won.map(winner => "  {names[winner]} has a quota, and is elected.\n").join("")
      + model_balance(election, round, won, [], places)
    :eliminate(loser) if round.last.size > 1 =>
      "{model_tie(election, round)}  {names[loser]} is out.\n"
        + model_balance(election, round, [], [loser], places)
    :eliminate(loser) => "  {names[loser]} is last, and is out.\n"
      + model_balance(election, round, [], [loser], places)
    :draw(_, loser) => "  {names[loser]} loses the lot, and is out.\n"
      + model_balance(election, round, [], [loser], places)
    :clear(last) => "  {election.names_of(last)} have no votes, and all go out in any order.\n"
      + model_balance(election, round, [], last, places)
    :finish => model_balance(election, round, [], [], places)
  }
}

table model_advice(verdict: draws.Verdict) -> Str {
  :decisive => "It changes the odds, so members should witness it."
  :neutral  => "It changes no odds, though a later draw still decides the board."
  :harmless => "It's harmless: the board is the same however it falls."
}

// Returns what the slow count would print, for each list of names that `--lost` can be given.
fn model_sheets(election: Election, places: Places?) -> Map<List<Text>, Text> {
  histories = slow_count.histories(election)
  var sheets = Map<List<Text>, Text>()
  for history in histories {
    var text = report.heading(election), lost = List<Text>()
    for at, round in history.shown_rounds() {
      if at > 0 and round.event == :finish { break }

      text += "\nRound {at + 1}\n{model_table(election, round, places)}"
      if round.event is :draw(_, loser) {
        text += model_tie(election, round)
        if not sheets.has(lost) {
          advice = model_advice(slow_count.verdict(histories, round.losers))
          sheets[lost] =
            "{text}{model_balance(election, round, [], [], places)}\nA lot is needed. {advice}\n"
        }

        lost.push(election.names[loser])
      }

      text += model_decision(election, round, places)
    }

    // Whatever order those with no votes went out in, it has to be the same sheet.
    text += "\nThe board: {election.names_of(history.board)}\n"
    expect sheets.get_or_insert(lost, text) == text
  }

  sheets
}

fn check_sheets(election: Election, places: Places? = none) {
  for lost, sheet in model_sheets(election, places) {
    expect printed(election, lost, places) == sheet
  }
}

test "every sheet is the slow count's" (sketch: Sketch) {
  set_time_limit(120s)
  check_sheets(sketch.election(each(TieRule.all)))
}

test "every sheet is the slow count's in the hard cases" {
  for election in hard_cases(each(TieRule.all)) { check_sheets(election) }
}

test "every sheet is the slow count's where earlier rounds narrow the ties" {
  tie_rule = each(TieRule.backward, TieRule.forward)
  for seed in 0..400 { check_sheets(close_election(u64(seed), tie_rule)) }
}

test "every sheet in decimals is the slow count's" (
  sketch: Sketch,
  tie_rule: TieRule,
  places: Places,
) {
  set_time_limit(480s)
  check_sheets(sketch.election(tie_rule), places)
}

test "every sheet in decimals is the slow count's in awkward elections" {
  set_time_limit(120s)
  places = each(1, 2, 6)
  for election in awkward_elections(each(TieRule.all)) { check_sheets(election, places) }
}

test "the decimals that are read out add up to the ballots cast" {
  places = each(1..=6)
  for seed in 0..200 {
    sheet = printed(surplus_election(u64(seed), :lot), [], places)
    for line in sheet.lines().filter(line => line.contains(" held + ")) {
      figures = line.words().filter(word => word.has('.'))
      expect figures.filter_map(figure => figure.replace(".", "").to_int()).sum()
        == 60 * 10.pow(places)
    }
  }
}

test "every sheet in decimals is the slow count's where a figure gives way" {
  set_time_limit(120s)
  var notes = Set<Text>()
  for to_b in 1..=6 {
    for to_c in 1..=6 {
      for to_nobody in 1..=6 {
        election = election_of(2, "A, B, C, D; {to_b}: A > B; {to_c}: A > C; {to_nobody}: A; 2: D")
        for places in 1..=2 {
          check_sheets(election, places)
          for line in write(election, [], places).text.lines() {
            if line.contains(" is rounded ") { notes.add(line.cut_text(" so that").0.trim()) }
          }
        }
      }
    }
  }

  // Or this wouldn't be a test of them. Exhausted only gives way if a half would have gone up.
  expect notes
    == Set.of(["Held is rounded down", "Held is rounded up", "Exhausted is rounded down"])
}

// Leaves out the candidates' votes, the balances, and the lines on how those were rounded.
fn decisions(sheet: Str) -> List<Text> {
  sheet.lines()
    .filter(line => line.ends_with(".") or not line.starts_with("  "))
    .filter(line => not line.ends_with(" so that the figures add up."))
    .map(line => "{line}")
}

test "decimals change no decision, lot or advice" {
  set_time_limit(120s)
  for election in awkward_elections(each(TieRule.all)) {
    for lost, _ in model_sheets(election, none) {
      exact = decisions(printed(election, lost))
      for places in 1..=6 { expect decisions(printed(election, lost, places)) == exact }
    }
  }
}

test "candidates with no votes take up one of the rounds that are looked at" {
  election = election_of(1, "A, B, C, X, Y, Z; 3: A; 2: B; C > B", :backward)
  expect printed(election, []).contains("  Tied for last: A, B.\n  Fewest in round 2: B.\n")
}

test "each lot takes the next name" {
  expect printed(election_of(1, "A, B, C; A; B; C"), ["A", "B"]).ends_with("The board: C\n")
}

test "candidates with no votes draw lots if one of them is needed" {
  election = election_of(2, "A, B, C, D; 5: A")
  expect printed(election, []).contains("  Tied for last: B, C, D.\n")
  expect printed(election, ["D", "B"]).ends_with("The board: A, C\n")
}
