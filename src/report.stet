// Writes up the draws for the members.
import ./count { Count, Standing }
import ./draws { Draws, Stop, Tie, TieId, Verdict }
import ./election { Board, Candidate, Election }
import ./fraction { Fraction }
import ./layout { heading, indented_table }
import ./odds { Odds, seat_chance }

type Report {
  election: read Election,
  draws: Draws,
  odds: Odds,
  board_numbers: Map<Board, Int>,          // The likeliest is first, and has number 1.
  tie_entries: Map<TieId, TieEntry>,       // in the order of their numbers
  approaches: Map<TieId, List<Approach>>,  // only for ties that look alike
}

data TieEntry { number: Int, verdict: Verdict, chance: Fraction }

// A tie leads straight to another if one of these candidates loses it.
data Approach { tie_number: Int, losers: List<Candidate> }

fn Report.new(election: Election) -> Report {
  followed = draws.follow(election)
  odds = followed.odds(followed.first)
  tie_entries = number_ties(followed)
  Report {
    election,
    board_numbers: number_boards(odds),
    approaches: approaches_to_lookalikes(followed.ties, tie_entries),
    tie_entries,
    draws: followed,
    odds,
  }
}

fn number_boards(odds: Odds) -> Map<Board, Int> {
  var boards = odds.keys().sorted(), numbers = Map<Board, Int>()
  boards.sort_with((a, b) => odds[a].exceeds(odds[b]))
  for index, board in boards { numbers[board] = index + 1 }
  numbers
}

// The draws to witness get the lowest numbers. Within each kind, ties are in the count's order.
fn number_ties(followed: Draws) -> Map<TieId, TieEntry> {
  verdicts = List.filled_by(followed.ties.size, id => followed.verdict(id))
  number_out = followed.ties.map(tie => tie.count.candidates(:eliminated).size)
  chances = followed.tie_chances()

  var ids = List.filled_by(followed.ties.size, id => TieId(id)), entries = Map<TieId, TieEntry>()
  ids.sort_by(id => (Int(verdicts[id]), number_out[id]))
  for index, id in ids {
    entries[id] = TieEntry { number: index + 1, verdict: verdicts[id], chance: chances[id] }
  }

  entries
}

fn tied_in(tie: Tie) -> List<Candidate> { tie.branches.map(branch => branch.loser) }

// Two ties can have the same candidates tied, elected and out, and still matter differently, since
// the order of going out decides which ballots carry a surplus. The lot before tells them apart.
fn approaches_to_lookalikes(
  ties: [Tie],
  entries: Map<TieId, TieEntry>,
) -> Map<TieId, List<Approach>> {
  var alike = Map<(List<Standing>, List<Candidate>), List<TieId>>()
  for id, tie in ties {
    alike.get_or_insert((copy tie.count.standings, tied_in(tie)), []).push(id)
  }

  var approaches = Map<TieId, List<Approach>>()
  for _, ids in alike {
    if ids.size == 1 { continue }
    for id in ids { approaches[id] = [] }
  }

  for earlier, entry in entries {
    var losers_before = Map<TieId, List<Candidate>>()
    for branch in ties[earlier].branches {
      if branch.next is :tie(id) and approaches.has(id) {
        losers_before.get_or_insert(id, []).push(branch.loser)
      }
    }

    for id, losers in losers_before {
      approaches[id].push(Approach { tie_number: entry.number, losers })
    }
  }

  approaches
}

fn Report.chances(self) -> Text {
  var chances = List<(Text, Fraction)>()
  for candidate, name in @election.names { chances.push((name, seat_chance(@odds, candidate))) }

  chances.sort_with((a, b) => a.1.exceeds(b.1))

  rows: List<List<Text>> = chances.map(((name, chance)) => [name, "{chance}", chance.percent()])
  "Chance of a seat\n" + indented_table(rows, [:left, :right, :right])
}

fn Report.boards(self) -> Text {
  var rows = List<List<Text>>()
  for board, number in @board_numbers {
    chance = @odds[board]
    rows.push(["Board {number}", "{chance}", chance.percent(), @election.names_of(board)])
  }

  "Possible boards\n" + indented_table(rows, [:left, :right, :right, :left])
}

// Names the board if it's settled, and otherwise the next tie.
fn Report.outcome(self, stop: Stop) -> Text {
  decreases if stop is :tie(_) { 1 } else { 0 }

  match stop {
    :board(board) => "board {@board_numbers[board]}"
    :tie(id) if @tie_entries[id].verdict == :harmless =>
      @outcome(:board(@draws.ties[id].odds.keys()[0]))
    :tie(id) => "tie {@tie_entries[id].number}"
  }
}

fn Report.describe(self, approach: Approach) -> Text {
  losers = approach.losers.map(loser => @election.names[loser]).join(" or ")
  "tie {approach.tie_number} with {losers} out"
}

// Says who is tied, and what has happened by then.
fn Report.situation(self, id: TieId, entry: TieEntry) -> Text {
  tie = @draws.ties[id]
  tied = tied_in(tie)
  tally = tie.count.tally()
  votes = Fraction(tally.held[tied[0]], tally.scale)
  noun = if votes == Fraction.whole(1) { "vote" } else { "votes" }

  var text = "Tie {entry.number}: {@election.names_of(tied)}, with {votes} {noun} each\n"
  spared = tie.count.last_hopefuls().filter(candidate => not tied.has(candidate))
  if not spared.is_empty() {
    text += "  Spared by earlier rounds: {@election.names_of(spared)}\n"
  }

  text += "  Chance that it comes up: {entry.chance} ({entry.chance.percent()})\n"
  for (label, standing) in [("elected", Standing.elected), ("out", Standing.eliminated)] {
    decided = tie.count.candidates(standing)
    if not decided.is_empty() { text += "  Already {label}: {@election.names_of(decided)}\n" }
  }

  if @approaches.get(id) is some(approaches) {
    text += "  Comes straight after: {approaches.map(each => @describe(each)).join(", or ")}\n"
  }

  text
}

// A candidate's chance of a seat after each way that a lot can fall.
data Stake { candidate: Candidate, chances: List<Fraction> }

// Returns a stake for each candidate whose chance depends on the lot.
fn Report.stakes(self, tie: Tie) -> List<Stake> {
  branch_odds = tie.branches.map(branch => @draws.odds(branch.next))
  var stakes = List<Stake>()
  for candidate in 0..@election.names.size {
    chances = branch_odds.map(odds => seat_chance(odds, candidate))
    if chances.any(chance => chance != chances[0]) { stakes.push(Stake { candidate, chances }) }
  }

  stakes
}

// Shows what each result of the lot leads to. If nobody has a stake, it says why the lot matters.
fn Report.table_of_stakes(self, tie: Tie) -> Text {
  stakes = @stakes(tie)
  var rows: List<List<Text>> = [["If out", "Then"]]
  for branch in tie.branches {
    rows.push([@election.names[branch.loser], @outcome(branch.next)])
  }

  for stake in stakes {
    rows[0].push(@election.names[stake.candidate])
    for index, chance in stake.chances { rows[index + 1].push("{chance}") }
  }

  if not stakes.is_empty() { return indented_table(rows, []) }
  "  Nobody's chance of a seat depends on this lot, but who sits with whom does.\n"
    + indented_table(rows, [])
}

fn Report.sequels(self, tie: Tie) -> Text {
  outcomes = Set.of(tie.branches.map(branch => @outcome(branch.next)))
  note = if tie.count.voteless_losers().is_empty() {
    ""
  } else {
    "  All of them go out, in any order.\n"
  }

  "{note}  Then: {outcomes.keys().join(" or ")}\n"
}

table introduction(verdict: Verdict) -> (Str, Str) {
  :decisive => ("Draws to witness", "Each changes the odds. Its table gives the chances of a seat after the lot.")
  :neutral  => ("Neutral ties", "These change no odds, though a later draw still decides the board.")
  :harmless => ("Harmless ties", "Every way of settling one of these leads to the same board.")
}

fn Report.ties(self, verdict: Verdict) -> Text {
  (title, explanation) = introduction(verdict)
  count = @tie_entries.count((_, entry) => entry.verdict == verdict)
  if count == 0 { return "{title}: none\n" }

  var text = "{title}: {count.with_commas()}\n{explanation}\n"
  for id, entry in @tie_entries {
    if entry.verdict != verdict { continue }

    tie = @draws.ties[id]
    text += "\n" + @situation(id, entry)
    text += if verdict == :decisive { @table_of_stakes(tie) } else { @sequels(tie) }
  }

  text
}

pub fn write(election: Election) -> Text {
  claim terminates

  report = Report(election)
  var sections: List<Text> = [heading(election), report.chances(), report.boards()]
  for verdict in Verdict.all { sections.push(report.ties(verdict)) }
  sections.join("\n")
}
