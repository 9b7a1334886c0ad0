import ./election { TieRule }
import ./testing/routes { route }
import ./testing/samples {
  Sketch, close_election, election_of, forked_election, hard_cases, lookalikes, paired_election,
}
import ./testing/slow_count { History, Round }
import ./testing/value { Value }

test "the likeliest candidates and boards come first" {
  expect write(election_of(1, "Cy, Bo, Ada; Ada > Bo; Bo > Ada; Cy > Ada")).starts_with("""
    3 ballots, 3 candidates, 1 seat. The quota is 2.

    Chance of a seat
      Ada  2/3  66.7%
      Bo   1/3  33.3%
      Cy     0     0%

    Possible boards
      Board 1  2/3  66.7%  Ada
      Board 2  1/3  33.3%  Bo

    """)
}

test "a neutral tie points to the draw that decides" {
  expect write(election_of(2, "A, B, C, D, E; 6: A; B; C; 3: D; 3: E")).ends_with("""
    Draws to witness: 1
    Each changes the odds. Its table gives the chances of a seat after the lot.

    Tie 1: D, E, with 3 votes each
      Chance that it comes up: 1 (100%)
      Already elected: A
      Already out: B, C
      If out  Then     D  E
      D       board 2  0  1
      E       board 1  1  0

    Neutral ties: 1
    These change no odds, though a later draw still decides the board.

    Tie 2: B, C, with 1 vote each
      Chance that it comes up: 1 (100%)
      Already elected: A
      Then: tie 1

    Harmless ties: none

    """)
}

test "a report with no ties says so" {
  expect write(election_of(1, "A, B; 2: A; B"))
    .ends_with("\nDraws to witness: none\n\nNeutral ties: none\n\nHarmless ties: none\n")
}

test "a tie among candidates with no votes is listed once" {
  expect write(election_of(1, "A, B, C, D, E, F; 2: A; B; C")).contains("""
    Tie 1: D, E, F, with 0 votes each
      Chance that it comes up: 1 (100%)
      All of them go out, in any order.
      Then: board 1

    Tie 2: B, C, with 1 vote each
    """)
}

test "a draw's table has everyone whose chance differs between any two rows" {
  expect write(election_of(1, "A, B, C; A; B; C")).contains("""
    Tie 1: A, B, C, with 1 vote each
      Chance that it comes up: 1 (100%)
      If out  Then   A    B    C
      A       tie 2  0    1/2  1/2
      B       tie 3  1/2  0    1/2
      C       tie 4  1/2  1/2  0

    """)
}

test "a tie can be on a fraction of a vote" {
  expect write(election_of(2, "A, B, C; 3: A > B; 3: A > C; A; B; C"))
    .contains("Tie 1: B, C, with 2 2/7 votes each\n")
}

test "a draw to witness can't be taken for a harmless tie between the same candidates" {
  expect write(election_of(2, lookalikes)).ends_with("""
    Tie 2: Pat, Quin, with 7 votes each
      Chance that it comes up: 1/2 (50.0%)
      Already elected: Ada
      Already out: Xan, Yul
      Comes straight after: tie 1 with Xan out
      If out  Then     Cy  Quin
      Pat     board 2  0   1
      Quin    board 1  1   0

    Neutral ties: none

    Harmless ties: 1
    Every way of settling one of these leads to the same board.

    Tie 3: Pat, Quin, with 7 votes each
      Chance that it comes up: 1/2 (50.0%)
      Already elected: Ada
      Already out: Xan, Yul
      Comes straight after: tie 1 with Yul out
      Then: board 1

    """)
}

// Returns what each tie's entry says that a member could check against the count on the night.
fn descriptions(report: Str) -> List<Text> {
  entries = report.split_text("\n\n").filter(paragraph => paragraph.starts_with("Tie "))
  entries.map(entry => {
    (_, some(unnumbered)) = entry.cut(':') else panic("an entry begins with its number")
    facts = unnumbered.cut_text("  Nobody's").0.cut_text("  If out").0.cut_text("  Then:").0
    facts.lines().filter(line => not line.starts_with("  Chance")).join("\n")
  })
}

fn check_ties_differ(election: Election) {
  described = descriptions(write(election))
  expect described.size == draws.follow(election).ties.size
  for description in described { expect described.count(each => each == description) == 1 }
}

test "no two ties are described alike" (sketch: Sketch, seed: u64) {
  tie_rule = each(TieRule.all)
  check_ties_differ(sketch.election(tie_rule))
  check_ties_differ(forked_election(seed, tie_rule))
  check_ties_differ(close_election(seed, tie_rule))
}

const only_pairings =
  "  Nobody's chance of a seat depends on this lot, but who sits with whom does."

// What the report should say, by the slow count. Only the ties' numbers come from the real report,
// and each of those has to go with just one of the slow count's situations.
type ModelReport {
  election: Election,
  histories: List<History>,
  boards: List<Board>,                      // the likeliest first
  tie_numbers: Map<List<Candidate>, Int>,   // by who has lost the lots before it
  tie_rounds: Map<List<Candidate>, Round>,  // likewise
  tie_parts: Map<Int, Int>,                 // the chance of each number, in the model's parts
  arrivals: Set<(Int, Candidate, Int)>,     // a tie's number, its loser, and the next tie's number
}

fn ModelReport.new(election: Election) -> ModelReport {
  histories = slow_count.histories(election)
  var boards = Set.of(histories.map(history => history.board)).keys().sorted()
  odds = Map.of(boards, board => (board, slow_count.chance(histories, each => each.board == board)))
  boards.sort_with((a, b) => odds[b].is_below(odds[a]))

  real = Report(election)
  var tie_numbers = Map<List<Candidate>, Int>(), tie_rounds = Map<List<Candidate>, Round>()
  var tie_parts = Map<Int, Int>(), arrivals = Set<(Int, Candidate, Int)>()
  var situations = Map<Int, slow_count.Situation>()
  for history in histories {
    var last_lot: (Int, Candidate)? = none
    for (id, lot) in route(real.draws, history) {
      number = real.tie_entries[id].number
      if not tie_numbers.has(lot.round.losers) {
        situation = history.situation(lot, election.tie_rule)
        expect situations.all((other, known) => (other == number) == (known == situation))
        situations[number] = situation
      }

      tie_numbers[lot.round.losers] = number
      tie_parts.get_or_insert(number, 0) += slow_count.parts / history.one_in
      tie_rounds[lot.round.losers] = lot.round
      if last_lot is some((earlier, lost)) { arrivals.add((earlier, lost, number)) }
      last_lot = (number, lot.loser)
    }
  }

  ModelReport { election, histories, boards, tie_numbers, tie_rounds, tie_parts, arrivals }
}

fn ModelReport.seat_chance(self, losers: [Candidate], candidate: Candidate) -> Value {
  slow_count.chance(slow_count.after(@histories, losers), history => history.board.has(candidate))
}

fn ModelReport.summary(self) -> Text {
  var candidates = List.filled_by(@election.names.size, at => Candidate(at))
  chances = candidates.map(candidate => @seat_chance([], candidate))
  candidates.sort_with((a, b) => chances[b].is_below(chances[a]))

  var seats = List<List<Text>>(), boards = List<List<Text>>()
  for each in candidates {
    seats.push([@election.names[each], "{chances[each]}", chances[each].percent()])
  }

  for at, board in @boards {
    chance = slow_count.chance(@histories, history => history.board == board)
    boards.push(["Board {at + 1}", "{chance}", chance.percent(), @election.names_of(board)])
  }

  "Chance of a seat\n{indented_table(seats, [:left, :right, :right])}\n"
    + "Possible boards\n{indented_table(boards, [:left, :right, :right, :left])}"
}

fn ModelReport.outcome(self, losers: [Candidate]) -> Text {
  open = slow_count.after(@histories, losers)
  if open.any(history => history.board != open[0].board) { return "tie {@tie_numbers[losers]}" }
  "board {(@boards.find(open[0].board) else panic("every board is listed")) + 1}"
}

fn ModelReport.stakes(self, round: Round, tied: [Candidate]) -> Text {
  candidates = List.filled_by(@election.names.size, at => Candidate(at))
  affected = candidates.filter(
    candidate => tied.any(
      loser => @seat_chance(round.losers, candidate)
        .is_below(@seat_chance(round.losers + [loser], candidate))
    )
  )

  var rows: List<List<Text>> = [["If out", "Then"]]
  for candidate in affected { rows[0].push(@election.names[candidate]) }
  for loser in tied {
    losers = round.losers + [loser]
    var row: List<Text> = [@election.names[loser], @outcome(losers)]
    for candidate in affected { row.push("{@seat_chance(losers, candidate)}") }
    rows.push(row)
  }

  note = if affected.is_empty() { "{only_pairings}\n" } else { "" }
  note + indented_table(rows, [])
}

fn ModelReport.has_lookalike(self, round: Round, tied: [Candidate]) -> Bool {
  @tie_rounds.any(
    (losers, other) => other.running == round.running
      and other.winners == round.winners
      and other.event is :draw(others, _) | :clear(others)
      and others == tied
      and @tie_numbers[losers] != @tie_numbers[round.losers]
  )
}

fn ModelReport.lots_before(self, number: Int) -> Text {
  lots = @arrivals.keys().filter(arrival => arrival.2 == number).sorted()
  Set.of(lots.map(lot => lot.0))
    .keys()
    .map(earlier => {
      losers = lots.filter(lot => lot.0 == earlier).map(lot => @election.names[lot.1])
      "tie {earlier} with {losers.join(" or ")} out"
    })
    .join(", or ")
}

fn ModelReport.situation(self, round: Round, tied: [Candidate]) -> Text {
  number = @tie_numbers[round.losers]
  chance = value.ratio(@tie_parts[number], slow_count.parts)
  votes = "{round.votes[tied[0]]} votes"
  everyone = List.filled_by(@election.names.size, at => Candidate(at))
  out = everyone.filter(each => not round.running.has(each) and not round.winners.has(each))

  var text = "Tie {number}: {@election.names_of(tied)}, with "
  text += if votes == "1 votes" { "1 vote each\n" } else { "{votes} each\n" }
  if round.looks.size > 0 {
    spared = round.last.filter(each => not tied.has(each))
    text += "  Spared by earlier rounds: {@election.names_of(spared)}\n"
  }

  text += "  Chance that it comes up: {chance} ({chance.percent()})\n"
  if round.winners.size > 0 {
    text += "  Already elected: {@election.names_of(round.winners)}\n"
  }

  if out.size > 0 { text += "  Already out: {@election.names_of(out)}\n" }
  if @has_lookalike(round, tied) { text += "  Comes straight after: {@lots_before(number)}\n" }
  text
}

fn ModelReport.tie(self, round: Round, verdict: Verdict) -> Text {
  match round.event {
    :draw(tied, _) if verdict == :decisive => @situation(round, tied) + @stakes(round, tied)
    :draw(tied, _) => {
      outcomes = Set.of(tied.map(loser => @outcome(round.losers + [loser])))
      "{@situation(round, tied)}  Then: {outcomes.keys().join(" or ")}\n"
    }
    :clear(tied) => @situation(round, tied)
      + "  All of them go out, in any order.\n  Then: {@outcome(round.losers + tied[1..])}\n"
    else => panic("the round has a tie")
  }
}

fn ModelReport.text(self) -> Text {
  var ties = Map<Int, (Verdict, Text)>()
  for losers, round in @tie_rounds {
    // Routes that share a number have to agree on all that's said of their tie.
    verdict = slow_count.verdict(@histories, losers)
    tie = (verdict, @tie(round, verdict))
    expect ties.get_or_insert(@tie_numbers[losers], tie) == tie
  }

  in_order = List.filled_by(ties.size, at => ties[at + 1])
  expect in_order.map(tie => Int(tie.0)).is_sorted()

  var text = "{heading(@election)}\n{@summary()}"
  for verdict in Verdict.all {
    (title, explanation) = introduction(verdict)
    entries = in_order.filter(tie => tie.0 == verdict).map(tie => "\n{tie.1}")
    listing = "{entries.size}\n{explanation}\n{entries.join("")}"
    text += "\n{title}: " + if entries.is_empty() { "none\n" } else { listing }
  }

  text
}

test "every figure in the report is the slow count's" (sketch: Sketch) {
  set_time_limit(120s)
  election = sketch.election(each(TieRule.all))
  expect write(election) == ModelReport(election).text()
}

test "every figure in the report is the slow count's in the hard cases" {
  for election in hard_cases(each(TieRule.all)) {
    expect write(election) == ModelReport(election).text()
  }
}

test "every figure in the report is the slow count's where ties look alike" {
  var with_lookalikes = 0, with_several_ways = 0
  for seed in 0..150 {
    election = forked_election(u64(seed), :lot)
    report = write(election)
    expect report == ModelReport(election).text()
    if report.contains("Comes straight after") { with_lookalikes += 1 }
    if report.contains(" out, or tie ") { with_several_ways += 1 }
  }

  expect with_lookalikes >= 10 and with_several_ways >= 1  // Or this wouldn't be a test of them.
}

test "every figure in the report is the slow count's where earlier rounds narrow the ties" {
  tie_rule = each(TieRule.backward, TieRule.forward)
  elections = List.filled_by(400, seed => close_election(u64(seed), tie_rule))
    + List.filled_by(150, seed => forked_election(u64(seed), tie_rule))

  var with_spared = 0, with_lookalikes = 0, with_several_ways = 0
  for election in elections {
    report = write(election)
    expect report == ModelReport(election).text()
    if report.contains("Spared by") { with_spared += 1 }
    if report.contains("Comes straight after") { with_lookalikes += 1 }
    if report.contains(" out, or tie ") { with_several_ways += 1 }
  }

  // Or this wouldn't be a test of them.
  expect with_spared >= 10 and with_lookalikes >= 10 and with_several_ways >= 1
}

test "every draw to witness shows chances that differ, or else says why it matters" {
  set_time_limit(120s)
  tie_rule = each(TieRule.all)
  var with_chances = 0, without = 0
  for seed in 0..40 {
    election = paired_election(u64(seed), tie_rule)
    report = write(election)
    lines = report.lines()
    for at, line in lines {
      if not line.starts_with("  If out") { continue }

      has_chances = not line.ends_with("Then")
      expect (lines[at - 1] == only_pairings) == not has_chances
      if has_chances { with_chances += 1 } else { without += 1 }
    }

    expect report == ModelReport(election).text()
  }

  expect with_chances >= 10 and without >= 10  // Or this wouldn't be a test of them.
}
