import ./election { TieRule }
import ./testing/routes { route }
import ./testing/samples {
  Sketch, close_election, election_of, forked_election, hard_cases, lookalikes, paired_election,
}
import ./testing/slow_count { History, Situation }
import ./testing/slow_report { SlowReport, TieNumbers, only_pairings }

// On the night, a member can't check a tie's number or its chance against the count. So the ties'
// situations have to differ even if they're all given the same ones.
fn check_ties_differ(election: Election) {
  report = Report(election)
  printed = write(election)
  expect printed.count("\n\nTie ") == report.draws.ties.size

  anonymous = TieEntry { number: 0, verdict: :harmless, chance: Fraction.whole(0) }
  var described = Set<Text>()
  for id, entry in report.tie_entries {
    expect printed.contains(report.situation(id, entry))
    expect described.add(report.situation(id, anonymous))
  }
}

// Takes the ties' numbers from the real report.
fn tie_numbers(election: Election, histories: [History]) -> TieNumbers {
  real = Report(election)
  var numbers = TieNumbers()
  for history in histories {
    for (id, lot) in route(real.draws, history) {
      numbers[lot.round.losers] = real.tie_entries[id].number
    }
  }

  numbers
}

// Two lots have the same number exactly when they're the same situation.
fn check_merging(election: Election, histories: [History], numbers: TieNumbers) {
  var situations = Map<Int, Situation>(), checked = Set<List<Candidate>>()
  for history in histories {
    for lot in history.lots() {
      if not checked.add(lot.round.losers) { continue }

      number = numbers[lot.round.losers]
      situation = history.situation(lot, election.tie_rule)
      expect situations.all((other, known) => (other == number) == (known == situation))
      situations[number] = situation
    }
  }
}

// Returns the report, which has to be the slow count's.
fn checked_report(election: Election) -> Text {
  histories = slow_count.histories(election)
  numbers = tie_numbers(election, histories)
  check_merging(election, histories, numbers)

  report = write(election)
  expect report == SlowReport(election, histories, numbers).text()
  report
}

test "the likeliest candidates and boards come first" {
  expect write(election_of(1, "Cy, Bo, Ada; Ada > Bo; Bo > Ada; Cy > Ada")).starts_with("""
    3 ballots, 3 candidates, 1 seat. The quota is 2.

    Chance of a seat
      Ada  2/3  66.7%
      Bo   1/3  33.3%
      Cy     0     0%

    Possible boards
      Board 1  2/3  66.7%  Ada
      Board 2  1/3  33.3%  Bo

    """)
}

test "a neutral tie points to the draw that decides" {
  expect write(election_of(2, "A, B, C, D, E; 6: A; B; C; 3: D; 3: E")).ends_with("""
    Draws to witness: 1
    Each changes the odds. Its table gives the chances of a seat after the lot.

    Tie 1: D, E, with 3 votes each
      Chance that it comes up: 1 (100%)
      Already elected: A
      Already out: B, C
      If out  Then     D  E
      D       board 2  0  1
      E       board 1  1  0

    Neutral ties: 1
    These change no odds, though a later draw still decides the board.

    Tie 2: B, C, with 1 vote each
      Chance that it comes up: 1 (100%)
      Already elected: A
      Then: tie 1

    Harmless ties: none

    """)
}

test "a report with no ties says so" {
  expect write(election_of(1, "A, B; 2: A; B"))
    .ends_with("\nDraws to witness: none\n\nNeutral ties: none\n\nHarmless ties: none\n")
}

test "a tie among candidates with no votes is listed once" {
  expect write(election_of(1, "A, B, C, D, E, F; 2: A; B; C")).contains("""
    Tie 1: D, E, F, with 0 votes each
      Chance that it comes up: 1 (100%)
      All of them go out, in any order.
      Then: board 1

    Tie 2: B, C, with 1 vote each
    """)
}

test "a draw's table has everyone whose chance differs between any two rows" {
  expect write(election_of(1, "A, B, C; A; B; C")).contains("""
    Tie 1: A, B, C, with 1 vote each
      Chance that it comes up: 1 (100%)
      If out  Then   A    B    C
      A       tie 2  0    1/2  1/2
      B       tie 3  1/2  0    1/2
      C       tie 4  1/2  1/2  0

    """)
}

test "a tie can be on a fraction of a vote" {
  expect write(election_of(2, "A, B, C; 3: A > B; 3: A > C; A; B; C"))
    .contains("Tie 1: B, C, with 2 2/7 votes each\n")
}

test "a draw to witness can't be taken for a harmless tie between the same candidates" {
  expect write(election_of(2, lookalikes)).ends_with("""
    Tie 2: Pat, Quin, with 7 votes each
      Chance that it comes up: 1/2 (50.0%)
      Already elected: Ada
      Already out: Xan, Yul
      Comes straight after: tie 1 with Xan out
      If out  Then     Cy  Quin
      Pat     board 2  0   1
      Quin    board 1  1   0

    Neutral ties: none

    Harmless ties: 1
    Every way of settling one of these leads to the same board.

    Tie 3: Pat, Quin, with 7 votes each
      Chance that it comes up: 1/2 (50.0%)
      Already elected: Ada
      Already out: Xan, Yul
      Comes straight after: tie 1 with Yul out
      Then: board 1

    """)
}

test "no two ties are described alike" (sketch: Sketch, seed: u64) {
  tie_rule = each(TieRule.all)
  check_ties_differ(sketch.election(tie_rule))
  check_ties_differ(forked_election(seed, tie_rule))
  check_ties_differ(close_election(seed, tie_rule))
}

test "every figure in the report is the slow count's" (sketch: Sketch) {
  set_time_limit(120s)
  _ = checked_report(sketch.election(each(TieRule.all)))
}

test "every figure in the report is the slow count's in the hard cases" {
  for election in hard_cases(each(TieRule.all)) { _ = checked_report(election) }
}

test "every figure in the report is the slow count's where ties look alike" {
  var with_lookalikes = 0, with_several_ways = 0
  for seed in 0..150 {
    report = checked_report(forked_election(u64(seed), :lot))
    if report.contains("Comes straight after") { with_lookalikes += 1 }
    if report.contains(" out, or tie ") { with_several_ways += 1 }
  }

  expect with_lookalikes >= 10 and with_several_ways >= 1  // Or this wouldn't be a test of them.
}

test "every figure in the report is the slow count's where earlier rounds narrow the ties" {
  tie_rule = each(TieRule.backward, TieRule.forward)
  elections = List.filled_by(400, seed => close_election(u64(seed), tie_rule))
    + List.filled_by(150, seed => forked_election(u64(seed), tie_rule))

  var with_spared = 0, with_lookalikes = 0, with_several_ways = 0
  for election in elections {
    report = checked_report(election)
    if report.contains("Spared by") { with_spared += 1 }
    if report.contains("Comes straight after") { with_lookalikes += 1 }
    if report.contains(" out, or tie ") { with_several_ways += 1 }
  }

  // Or this wouldn't be a test of them.
  expect with_spared >= 10 and with_lookalikes >= 10 and with_several_ways >= 1
}

test "every draw to witness shows chances that differ, or else says why it matters" {
  set_time_limit(120s)
  tie_rule = each(TieRule.all)
  var with_chances = 0, without = 0
  for seed in 0..40 {
    report = checked_report(paired_election(u64(seed), tie_rule))
    lines = report.lines()
    for at, line in lines {
      if not line.starts_with("  If out") { continue }

      has_chances = not line.ends_with("Then")
      expect (lines[at - 1] == only_pairings) == not has_chances
      if has_chances { with_chances += 1 } else { without += 1 }
    }
  }

  expect with_chances >= 10 and without >= 10  // Or this wouldn't be a test of them.
}
