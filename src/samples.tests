// Elections for the tests to use.
import ./ballot_file
import ./election { Ballot, Election, Positive, Ranking }

// Reads an election such as "A, B; 2: A > B; B", which begins with its candidates.
pub fn election_of(seats: Positive, lines: Str) -> Election {
  ballot_file.parse("candidates: {lines.replace(";", "\n")}", seats) catch problem {
    panic("{problem.message()}")
  }
}

type Pick = Int where 0 <= it < 60

// A generated election. It has few candidates and few ballots, so that ties are common.
pub data Sketch { candidates: Pick, seats: Pick, first: Paper, others: List<Paper> }
pub data Paper { favorite: Pick, later: List<Pick>, copies: Pick }

pub fn Sketch.election(self) -> Election {
  size = 6 - @candidates % 6
  var ballots: List<Ballot> = [@first.ballot(size)]
  for paper in @others { ballots.push(paper.ballot(size)) }
  Election { names: List.filled_by(size, at => "C{at}"), ballots, seats: 1 + @seats % size }
}

fn Paper.ballot(self, candidates: Int) -> Ballot {
  var ranking: Ranking = [@favorite % candidates]
  for pick in @later { ranking.push_unique(pick % candidates) }
  Ballot { ranking, copies: 1 + @copies % 3 }
}
