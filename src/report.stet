// Writes up the draws for the members.
import unicode
import ./count { Count }
import ./draws { Draws, Odds }
import ./election { Board, Election }
import ./fraction { Fraction }

type Report {
  election: read Election,
  draws: Draws,
  odds: Odds,
  board_numbers: Map<Board, Int>,  // The likeliest is first, and has number 1.
}

fn Report.new(election: Election) -> Report {
  followed = draws.follow(election)
  odds = followed.odds(followed.first)
  var boards = odds.keys().sorted(), board_numbers = Map<Board, Int>()
  boards.sort_with((a, b) => odds[a].exceeds(odds[b]))
  for index, board in boards { board_numbers[board] = index + 1 }

  Report { election, draws: followed, odds, board_numbers }
}

pub fn heading(election: Election) -> Text {
  ballots = election.ballots_cast().with_noun("ballot")
  candidates = election.names.size.with_noun("candidate")
  seats = election.seats.with_noun("seat")
  "{ballots}, {candidates}, {seats}. The quota is {Count.start(election).quota()}.\n"
}

// Lines up columns, below a heading.
pub fn indented_table(rows: [List<Text>], alignments: [unicode.Align]) -> Text {
  unicode.format_table(rows, alignments).lines().map(line => "  {line}\n").join("")
}

fn Report.chances(self) -> Text {
  var chances = List<(Text, Fraction)>()
  for candidate, name in @election.names {
    chances.push((name, draws.seat_chance(@odds, candidate)))
  }

  chances.sort_with((a, b) => a.1.exceeds(b.1))

  rows: List<List<Text>> = chances.map(((name, chance)) => [name, "{chance}", chance.percent()])
  "Chance of a seat\n" + indented_table(rows, [:left, :right, :right])
}

fn Report.boards(self) -> Text {
  var rows = List<List<Text>>()
  for board, number in @board_numbers {
    chance = @odds[board]
    rows.push(["Board {number}", "{chance}", chance.percent(), @election.names_of(board)])
  }

  "Possible boards\n" + indented_table(rows, [:left, :right, :right, :left])
}

pub fn write(election: Election) -> Text {
  report = Report(election)
  [heading(election), report.chances(), report.boards()].join("\n")
}
