// Elections for the tests to use.
import random
import ../ballot_file
import ../election { Ballot, Candidate, Election, Positive, Ranking, TieRule }

// Expands lines such as "A, B; 2: A > B; B", which begin with the candidates, into a ballot file.
pub fn file_of(lines: Str) -> Text { "candidates: {lines.replace(";", "\n")}" }

pub fn election_of(seats: Positive, lines: Str, tie_rule: TieRule = :lot) -> Election {
  election = ballot_file.parse(file_of(lines), seats) catch problem { panic("{problem.message()}") }

  Election { ..election, tie_rule }
}

fn numbered_names(size: Size) -> List<Text> { List.filled_by(size, at => "C{at}") }

type Pick = Int where 0 <= it < 60

// A generated election. It has few candidates and few ballots, so that ties are common.
pub data Sketch { candidates: Pick, seats: Pick, first: BallotSketch, others: List<BallotSketch> }
pub data BallotSketch { favorite: Pick, later: List<Pick>, copies: Pick }

pub fn Sketch.election(self, tie_rule: TieRule = :lot) -> Election {
  size = 6 - @candidates % 6
  var ballots: List<Ballot> = [@first.ballot(size)]
  for other in @others { ballots.push(other.ballot(size)) }
  Election { names: numbered_names(size), ballots, seats: 1 + @seats % size, tie_rule }
}

fn BallotSketch.ballot(self, candidates: Int) -> Ballot {
  var ranking: Ranking = [@favorite % candidates]
  for pick in @later { ranking.push_unique(pick % candidates) }
  Ballot { ranking, copies: 1 + @copies % 3 }
}

// Returns a sketch that depends only on the seed.
pub fn seeded_sketch(seed: u64) -> Sketch {
  var rng = random.new(seed)
  ballots = List.filled_by(1 + rng.below(12), _ => BallotSketch {
    favorite: rng.below(60),
    later: List.filled_by(rng.below(5), _ => Pick(rng.below(60))),
    copies: rng.below(60),
  })

  Sketch {
    candidates: rng.below(60),
    seats: rng.below(60),
    first: ballots[0],
    others: ballots[1..],
  }
}

// For two seats. X and Y tie, and neither can win. If X goes out, A sits with D or B with C. If Y
// does, A sits with C or B with D. So each of those four has an even chance either way.
pub const pairings = """
  A, B, C, D, X, Y
  5: A > B; 5: A > C; 5: B > A; 5: B > D; 5: C > B; 5: C > D; 5: D > A; 5: D > C
  6: X > Y; X > C; X > D; 6: Y > X; Y > A; Y > B
  """

// Returns `pairings` with its candidates in any order. There may be two more, who go out first and
// may upset the balance.
pub fn paired_election(seed: u64, tie_rule: TieRule) -> Election {
  var rng = random.new(seed), names: List<Text> = ["A", "B", "C", "D", "X", "Y"]
  var ballots: Text = pairings.cut('\n').1 else panic("the candidates have their own line")
  for extra in ["P", "Q"][..rng.below(3)] {
    ballots += if rng.below(2) == 0 { "; {extra}" } else { "; {extra} > {names[rng.below(6)]}" }
    names.push(extra)
  }

  rng.shuffle(edit names)
  election_of(2, "{names.join(", ")}; {ballots}", tie_rule)
}

// For two seats. Xan and Yul both go out, and the first of them elects Ada, so only the other's
// votes go further. Either way Pat and Quin tie next, but that only matters if Di got those votes.
pub const lookalikes = """
  Ada, Cy, Di, Pat, Quin, Xan, Yul
  18: Ada; 3: Xan > Ada > Cy; 3: Yul > Ada > Di; 13: Cy; 9: Di; 7: Pat > Quin; 7: Quin
  """

// Returns an election for two seats in which the order of going out matters. C0 is a vote short of
// a quota, and gets it from whichever of C1 and C2 goes out first.
pub fn forked_election(seed: u64, tie_rule: TieRule) -> Election {
  var rng = random.new(seed), ballots = List<Ballot>()
  for favorite in 1..7 {
    var ranking: Ranking = if favorite <= 2 { [favorite, 0] } else { [favorite] }
    for _ in 0..=rng.below(2) { ranking.push_unique(3 + rng.below(4)) }
    ballots.push(Ballot { ranking, copies: if favorite <= 2 { 1 } else { 2 + rng.below(2) } })
  }

  ballots.push(Ballot { ranking: [0], copies: ballots.sum(ballot => ballot.copies) / 2 })
  Election { names: numbered_names(7), ballots, seats: 2, tie_rule }
}

// Returns an election in which seven candidates start close together and gain a vote at a time, so
// that those who tie have often been apart.
pub fn close_election(seed: u64, tie_rule: TieRule) -> Election {
  var rng = random.new(seed), ballots = List<Ballot>()
  for favorite in 0..7 {
    for _ in 0..=rng.below(4) {
      var ranking: Ranking = [favorite]
      for _ in 0..rng.below(4) { ranking.push_unique(rng.below(7)) }
      ballots.push(Ballot { ranking, copies: 1 })
    }
  }

  Election { names: numbered_names(7), ballots, seats: 1 + rng.below(4), tie_rule }
}

// Returns sixty ballots, in blocs of `copies`. Each has up to five choices, which `pick` draws.
fn sixty_ballots(
  edit rng: random.Rng,
  copies: Positive,
  pick: fn(edit random.Rng) -> Candidate,
) -> List<Ballot> {
  var ballots = List<Ballot>()
  for _ in 0..60 / copies {
    var ranking = Ranking()
    for _ in 0..=rng.below(5) { ranking.push_unique(pick(edit rng)) }
    ballots.push(Ballot { ranking, copies })
  }

  ballots
}

// Returns an election of sixty ballots for five seats, where one surplus follows another.
pub fn surplus_election(seed: u64, tie_rule: TieRule) -> Election {
  var rng = random.new(seed)
  ballots = sixty_ballots(edit rng, 1, (edit dice) => min(dice.below(8), dice.below(8)))
  Election { names: numbered_names(8), ballots, seats: 5, tie_rule }
}

// Returns an election of sixty ballots that come in threes and crowd toward the first candidates,
// so that lots often matter.
pub fn bloc_election(seed: u64, tie_rule: TieRule) -> Election {
  var rng = random.new(seed)
  ballots = sixty_ballots(edit rng, 3, (edit dice) => dice.below(1 + dice.below(8)))
  Election { names: numbered_names(8), ballots, seats: 1 + rng.below(6), tie_rule }
}

// Elections that a generated one seldom resembles.
pub fn hard_cases(tie_rule: TieRule) -> List<Election> {
  elections = [
    election_of(1, "A, B, C; A; B; C"),  // one lot after another
    election_of(2, "A, B, C, D; 5: A"),  // Someone with no votes is needed for a seat.
    election_of(2, "A, B, C, D; A; B"),  // Those with votes are just enough.
    election_of(2, "A, B, C; 3: A > B; 3: A > C; A; B; C"),  // a tie on 2 2/7 votes
    election_of(3, "A, B, C, D; 5: A > B > C; 5: B > A > D; C; D"),  // two winners at once
    election_of(1, "A, B, C, D; A; B; 3: C; 3: D"),  // a neutral tie
    election_of(1, "A, B, C, D, E; A > C; B > C; 2: C"),  // a harmless tie
    election_of(2, pairings),
    election_of(2, lookalikes),
    // three ties that look alike, each after a lot that either candidate may have lost
    election_of(2, "A, B, C, P, Q, X, Y, Z; 7: A; X>A>B; Y>A>C; Z>A; 4: B; 3: C; 2: P > Q; 2: Q"),
    election_of(2, "A, B; A"),  // nothing to count
  ]

  elections.map(election => Election { ..election, tie_rule })
}

// Elections whose votes need rounding, or whose lots need advice.
pub fn awkward_elections(tie_rule: TieRule) -> List<Election> {
  hard_cases(tie_rule) + List.filled_by(12, seed => surplus_election(u64(seed), tie_rule))
}
