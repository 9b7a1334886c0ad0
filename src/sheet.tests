import ./election { TieRule }
import ./testing/samples {
  Sketch, awkward_elections, close_election, election_of, hard_cases, seeded_sketch,
  surplus_election,
}
import ./testing/slow_sheet { slow_sheets }

const fractional = "A, B, C; 4: A > B; 2: A > C; A; 2: B; 3: C"
const tied = "A, B, C, D, E; A > C; B > C; 2: C"

fn printed(election: Election, losers: [Text], places: Places? = none) -> Text {
  var output = ""
  write(election, losers, places).print_with(text => output.add(text))
  output
}

// Returns all that's printed around the rounds' tables and balances, which are in this notation.
fn around_figures(
  sheet: Str,
  election: Election,
  losers: [Text],
  notation: any Notation,
) -> List<Text> {
  var pieces = List<Text>(), rest = sheet
  for round in Replay(election, losers).rounds {
    for figures in [standings(election, round.opening, notation), notation.balance(round.totals)] {
      (before, some(after)) = rest.cut_text(figures) else panic("each round's figures are printed")
      pieces.push(before)
      rest = after
    }
  }

  pieces.push(rest)
  pieces
}

fn check_sheets(election: Election, places: Places? = none) {
  for lost, sheet in slow_sheets(election, places) {
    expect printed(election, lost, places) == sheet
  }
}

test "each round shows where the votes are" {
  expect printed(election_of(2, fractional), []) == """
    12 ballots, 3 candidates, 2 seats. The quota is 5.

    Round 1
      A  7
      B  2
      C  3
      A has a quota, and is elected.
      10 held + 2 transferred + 0 exhausted = 12

    Round 2
      A  5      elected
      B  3 1/7
      C  3 4/7
      B is last, and is out.
      8 4/7 held + 3 1/7 transferred + 2/7 exhausted = 12

    The board: A, C

    """
}

test "the sheet stops at the first lot that isn't drawn yet" {
  sheet = printed(election_of(1, tied), [])
  expect sheet.contains("  D, E have no votes, and all go out in any order.\n")
  expect sheet.contains(
    "  Tied for last: A, B.\n  4 held + 0 transferred + 0 exhausted = 4\n\nA lot"
  )
  expect printed(election_of(1, tied), ["B"]).contains("  B loses the lot, and is out.\n")
}

test "it says whether that lot needs witnesses" {
  election = election_of(1, "A, B, C, D; A; B; 3: C; 3: D")
  expect printed(election, []).ends_with("a later draw still decides the board.\n")
  expect printed(election, ["A"]).ends_with("members should witness it.\n")
  expect printed(election_of(1, tied), []).ends_with("the board is the same however it falls.\n")
}

test "a loser has to be in the tie" {
  expect printed(election_of(1, tied), ["C"]) fails :not_tied("C", "A, B")
  expect printed(election_of(1, tied), ["B", "A"]) fails :no_lot_left("A")
}

test "candidates with no votes take up one of the rounds that are looked at" {
  election = election_of(1, "A, B, C, X, Y, Z; 3: A; 2: B; C > B", :backward)
  expect printed(election, []).contains("  Tied for last: A, B.\n  Fewest in round 2: B.\n")
}

test "each lot takes the next name" {
  expect printed(election_of(1, "A, B, C; A; B; C"), ["A", "B"]).ends_with("The board: C\n")
}

test "candidates with no votes draw lots if one of them is needed" {
  election = election_of(2, "A, B, C, D; 5: A")
  expect printed(election, []).contains("  Tied for last: B, C, D.\n")
  expect printed(election, ["D", "B"]).ends_with("The board: A, C\n")
}

test "every sheet is the slow count's" (sketch: Sketch) {
  set_time_limit(120s)
  check_sheets(sketch.election(each(TieRule.all)))
}

test "every sheet is the slow count's in the hard cases" {
  for election in hard_cases(each(TieRule.all)) { check_sheets(election) }
}

test "every sheet is the slow count's where earlier rounds narrow the ties" {
  tie_rule = each(TieRule.backward, TieRule.forward)
  for seed in 0..400 { check_sheets(close_election(u64(seed), tie_rule)) }
}

test "every sheet in decimals is the slow count's" (
  sketch: Sketch,
  tie_rule: TieRule,
  places: Places,
) {
  set_time_limit(480s)
  check_sheets(sketch.election(tie_rule), places)
}

// The test above may stop after 200 elections, if one of them happens to be costly.
test "every sheet in decimals is the slow count's in 1,800 small elections" {
  set_time_limit(120s)
  tie_rule = each(TieRule.all)
  for seed in 0..1800 {
    check_sheets(seeded_sketch(u64(seed)).election(tie_rule), 1 + seed % 6)
  }
}

test "every sheet in decimals is the slow count's in awkward elections" {
  set_time_limit(120s)
  places = each(1, 2, 6)
  for election in awkward_elections(each(TieRule.all)) { check_sheets(election, places) }
}

test "the decimals that are read out add up to the ballots cast" {
  places = each(1..=6)
  for seed in 0..200 {
    sheet = printed(surplus_election(u64(seed), :lot), [], places)
    for line in sheet.lines().filter(line => line.contains(" held + ")) {
      figures = line.words().filter(word => word.has('.'))
      expect figures.filter_map(figure => figure.replace(".", "").to_int()).sum()
        == 60 * 10.pow(places)
    }
  }
}

test "every sheet in decimals is the slow count's where a figure gives way" {
  set_time_limit(120s)
  var notes = Set<Text>()
  for to_b in 1..=6 {
    for to_c in 1..=6 {
      for to_nobody in 1..=6 {
        election = election_of(2, "A, B, C, D; {to_b}: A > B; {to_c}: A > C; {to_nobody}: A; 2: D")
        for places in 1..=2 {
          check_sheets(election, places)
          for line in write(election, [], places).text.lines() {
            if line.contains(" is rounded ") { notes.add(line.cut_text(" so that").0.trim()) }
          }
        }
      }
    }
  }

  // Or this wouldn't be a test of them. Exhausted only gives way if a half would have gone up.
  expect notes
    == Set.of(["Held is rounded down", "Held is rounded up", "Exhausted is rounded down"])
}

test "decimals change no decision, lot or advice" {
  set_time_limit(120s)
  for election in awkward_elections(each(TieRule.all)) {
    for lost, _ in slow_sheets(election, none) {
      exact = around_figures(printed(election, lost), election, lost, Exact {})
      for places in 1..=6 {
        sheet = printed(election, lost, places)
        expect around_figures(sheet, election, lost, Rounded { places }) == exact
      }
    }
  }
}
