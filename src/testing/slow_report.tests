// What the report should say, by the slow count.
import ../draws { Verdict }
import ../election { Board, Candidate, Election }
import ../layout { heading, indented_table }
import ./slow_count { History, Round }
import ./value { Value }

pub const only_pairings =
  "  Nobody's chance of a seat depends on this lot, but who sits with whom does."

table introduction(verdict: Verdict) -> (Str, Str) {
  :decisive => ("Draws to witness", "Each changes the odds. Its table gives the chances of a seat after the lot.")
  :neutral  => ("Neutral ties", "These change no odds, though a later draw still decides the board.")
  :harmless => ("Harmless ties", "Every way of settling one of these leads to the same board.")
}

// Each tie's number, by who has lost the lots before it. The slow count merges nothing, so it has
// to be given these.
pub type TieNumbers = Map<List<Candidate>, Int>

pub type SlowReport {
  election: Election,
  histories: List<History>,
  boards: List<Board>,  // the likeliest first
  tie_numbers: TieNumbers,
  tie_rounds: Map<List<Candidate>, Round>,  // by who has lost the lots before it
  tie_parts: Map<Int, Int>,                 // the chance of each number, in the slow count's parts
  arrivals: Set<(Int, Candidate, Int)>,     // a tie's number, its loser, and the next tie's number
}

pub fn SlowReport.new(election: Election, histories: [History], numbers: TieNumbers) -> SlowReport {
  lots = histories.flat_map(history => history.lots())
  SlowReport {
    election,
    histories,
    boards: likeliest_first(histories),
    tie_numbers: numbers,
    tie_rounds: Map.of(lots, lot => (lot.round.losers, lot.round)),
    tie_parts: parts_by_number(histories, numbers),
    arrivals: arrivals_in(histories, numbers),
  }
}

fn likeliest_first(histories: [History]) -> List<Board> {
  var boards = Set.of(histories.map(history => history.board)).keys().sorted()
  odds = Map.of(boards, board => (board, slow_count.chance(histories, each => each.board == board)))
  boards.sort_with((a, b) => odds[b].is_below(odds[a]))
  boards
}

fn parts_by_number(histories: [History], numbers: TieNumbers) -> Map<Int, Int> {
  var parts = Map<Int, Int>()
  for history in histories {
    for lot in history.lots() {
      parts.get_or_insert(numbers[lot.round.losers], 0) += slow_count.parts / history.one_in
    }
  }

  parts
}

fn arrivals_in(histories: [History], numbers: TieNumbers) -> Set<(Int, Candidate, Int)> {
  var arrivals = Set<(Int, Candidate, Int)>()
  for history in histories {
    lots = history.lots().map(lot => (numbers[lot.round.losers], lot.loser))
    for at in 1..lots.size { arrivals.add((lots[at - 1].0, lots[at - 1].1, lots[at].0)) }
  }

  arrivals
}

fn SlowReport.seat_chance(self, losers: [Candidate], candidate: Candidate) -> Value {
  slow_count.chance(slow_count.after(@histories, losers), history => history.board.has(candidate))
}

fn SlowReport.summary(self) -> Text {
  var candidates = List.filled_by(@election.names.size, at => Candidate(at))
  chances = candidates.map(candidate => @seat_chance([], candidate))
  candidates.sort_with((a, b) => chances[b].is_below(chances[a]))

  var seats = List<List<Text>>(), boards = List<List<Text>>()
  for each in candidates {
    seats.push([@election.names[each], "{chances[each]}", chances[each].percent()])
  }

  for at, board in @boards {
    chance = slow_count.chance(@histories, history => history.board == board)
    boards.push(["Board {at + 1}", "{chance}", chance.percent(), @election.names_of(board)])
  }

  "Chance of a seat\n{indented_table(seats, [:left, :right, :right])}\n"
    + "Possible boards\n{indented_table(boards, [:left, :right, :right, :left])}"
}

fn SlowReport.outcome(self, losers: [Candidate]) -> Text {
  open = slow_count.after(@histories, losers)
  if open.any(history => history.board != open[0].board) { return "tie {@tie_numbers[losers]}" }
  "board {(@boards.find(open[0].board) else panic("every board is listed")) + 1}"
}

fn SlowReport.stakes(self, round: Round, tied: [Candidate]) -> Text {
  candidates = List.filled_by(@election.names.size, at => Candidate(at))
  affected = candidates.filter(
    candidate => tied.any(
      loser => @seat_chance(round.losers, candidate)
        .is_below(@seat_chance(round.losers + [loser], candidate))
    )
  )

  var rows: List<List<Text>> = [["If out", "Then"]]
  for candidate in affected { rows[0].push(@election.names[candidate]) }
  for loser in tied {
    losers = round.losers + [loser]
    var row: List<Text> = [@election.names[loser], @outcome(losers)]
    for candidate in affected { row.push("{@seat_chance(losers, candidate)}") }
    rows.push(row)
  }

  note = if affected.is_empty() { "{only_pairings}\n" } else { "" }
  note + indented_table(rows, [])
}

fn SlowReport.has_lookalike(self, round: Round, tied: [Candidate]) -> Bool {
  @tie_rounds.any(
    (losers, other) => other.running == round.running
      and other.winners == round.winners
      and other.event is :draw(others, _) | :voteless_out(others)
      and others == tied
      and @tie_numbers[losers] != @tie_numbers[round.losers]
  )
}

fn SlowReport.lots_before(self, number: Int) -> Text {
  lots = @arrivals.keys().filter(arrival => arrival.2 == number).sorted()
  Set.of(lots.map(lot => lot.0))
    .keys()
    .map(earlier => {
      losers = lots.filter(lot => lot.0 == earlier).map(lot => @election.names[lot.1])
      "tie {earlier} with {losers.join(" or ")} out"
    })
    .join(", or ")
}

fn SlowReport.situation(self, round: Round, tied: [Candidate]) -> Text {
  number = @tie_numbers[round.losers]
  chance = value.ratio(@tie_parts[number], slow_count.parts)
  votes = "{round.votes[tied[0]]} votes"
  everyone = List.filled_by(@election.names.size, at => Candidate(at))
  out = everyone.filter(each => not round.running.has(each) and not round.winners.has(each))

  var text = "Tie {number}: {@election.names_of(tied)}, with "
  text += if votes == "1 votes" { "1 vote each\n" } else { "{votes} each\n" }
  if round.looks.size > 0 {
    spared = round.last.filter(each => not tied.has(each))
    text += "  Spared by earlier rounds: {@election.names_of(spared)}\n"
  }

  text += "  Chance that it comes up: {chance} ({chance.percent()})\n"
  if round.winners.size > 0 {
    text += "  Already elected: {@election.names_of(round.winners)}\n"
  }

  if out.size > 0 { text += "  Already out: {@election.names_of(out)}\n" }
  if @has_lookalike(round, tied) { text += "  Comes straight after: {@lots_before(number)}\n" }
  text
}

fn SlowReport.tie(self, round: Round, verdict: Verdict) -> Text {
  match round.event {
    :draw(tied, _) if verdict == :decisive => @situation(round, tied) + @stakes(round, tied)
    :draw(tied, _) => {
      outcomes = Set.of(tied.map(loser => @outcome(round.losers + [loser])))
      "{@situation(round, tied)}  Then: {outcomes.keys().join(" or ")}\n"
    }
    :voteless_out(tied) => @situation(round, tied)
      + "  All of them go out, in any order.\n  Then: {@outcome(round.losers + tied[1..])}\n"
    else => panic("the round has a tie")
  }
}

pub fn SlowReport.text(self) -> Text {
  var ties = Map<Int, (Verdict, Text)>()
  for losers, round in @tie_rounds {
    // Routes that share a number have to agree on all that's said of their tie.
    verdict = slow_count.verdict(@histories, losers)
    tie = (verdict, @tie(round, verdict))
    expect ties.get_or_insert(@tie_numbers[losers], tie) == tie
  }

  in_order = List.filled_by(ties.size, at => ties[at + 1])
  expect in_order.map(tie => Int(tie.0)).is_sorted()

  var text = "{heading(@election)}\n{@summary()}"
  for verdict in Verdict.all {
    (title, explanation) = introduction(verdict)
    entries = in_order.filter(tie => tie.0 == verdict).map(tie => "\n{tie.1}")
    listing = "{entries.size}\n{explanation}\n{entries.join("")}"
    text += "\n{title}: " + if entries.is_empty() { "none\n" } else { listing }
  }

  text
}
