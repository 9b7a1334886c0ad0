// What an election consists of, however it was entered.
import unicode

// A position in the list of candidates.
pub type Candidate = Size

// Candidates in order of preference, the favorite first.
pub type Ranking = List<Candidate>

// The winners, in the order of the list of candidates.
pub type Board = List<Candidate>

pub type Positive = Int where it >= 1, "has to be at least 1"

// One ranking, and the number of members who handed it in.
pub data Ballot { ranking: Ranking, copies: Positive }

fn Ballot.precedes(self, other: Ballot) -> Bool {
  if @ranking == other.ranking { @copies < other.copies } else { @ranking < other.ranking }
}

// How a tie for last is settled: by lot alone, or first by the earlier rounds in either direction.
pub type TieRule = lot | backward | forward

pub data Election {
  names: List<Text>,
  ballots: List<Ballot>,
  seats: Positive,
  tie_rule: TieRule = :lot,
}
  where seats <= names.size
    and ballots.all(ballot => ballot.ranking.all(candidate => candidate < names.size))

pub fn Election.ballots_cast(self) -> Int { @ballots.sum(ballot => ballot.copies) }

pub fn Election.sorted_ballots(self) -> List<Ballot> {
  claim is_permutation(result, @ballots)
  claim result.sorted((a, b) => a.precedes(b))

  var ballots = copy @ballots
  ballots.sort_with((a, b) => a.precedes(b))
  ballots
}

pub proof fn sorting_forgets_order(a: Election, b: Election) {
  require is_permutation(a.ballots, b.ballots)
  claim identical(a.sorted_ballots(), b.sorted_ballots())

  permutation_sorted(a.sorted_ballots(), b.sorted_ballots(), (x, y) => x.precedes(y))
}

pub fn Election.names_of(self, candidates: [Candidate]) -> Text {
  candidates.map(candidate => @names[candidate]).join(", ")
}

// Finds a candidate by the name on a ballot or after `--lost`, whatever its case.
pub fn find_candidate(names: [Text], name: Str) -> Candidate? {
  key = unicode.name_key(name)
  names.find_where(known => unicode.name_key(known) == key)
}
