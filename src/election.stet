// What an election consists of, however it was entered.

// A position in the list of candidates.
pub type Candidate = Size

// Candidates in order of preference, the favorite first.
pub type Ranking = List<Candidate>

// The winners, in the order of the list of candidates.
pub type Board = List<Candidate>

pub type Positive = Int where it >= 1, "has to be at least 1"

// One ranking, and the number of members who handed it in.
pub data Ballot { ranking: Ranking, copies: Positive }

pub data Election { names: List<Text>, ballots: List<Ballot>, seats: Positive }
  where seats <= names.size

pub fn Election.ballots_cast(self) -> Int { @ballots.sum(ballot => ballot.copies) }

pub fn Election.names_of(self, candidates: [Candidate]) -> Text {
  candidates.map(candidate => @names[candidate]).join(", ")
}
