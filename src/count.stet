// The association's counting rules, one step at a time.
import big { Nat }
import ./election { Ballot, Board, Candidate, Election, Positive, Ranking }

pub type Standing = hopeful | elected | eliminated

// Ballots that will travel together, and what they're worth in all. They're with the first
// candidate of the ranking, and are exhausted if it's empty.
data Pile { ranking: Ranking, votes: Nat }

// A count in progress. It keeps nothing of how it got here, so two routes to the same situation
// give equal values.
pub type Count {
  pub readonly cast: Int,
  pub readonly seats: Positive,
  pub readonly standings: List<Standing>,
  piles: List<Pile>,      // A winner keeps a quota, which is in no pile.
  scale: Nat,             // Votes are whole numbers of a unit, and this many units make one vote.
  is_transfer_due: Bool,  // Some rankings may still name a candidate who is no longer hopeful.
}

// Where the votes are. `scale` units make one vote.
pub type Tally {
  pub readonly held: List<Nat>,   // by each candidate
  pub readonly transferred: Nat,  // on their way from a winner or a loser
  pub readonly exhausted: Nat,
  pub readonly scale: Nat,
}

pub fn Tally.total_held(self) -> Nat {
  var total = Nat.zero()
  for votes in @held { total = total.add(votes) }
  total
}

// What the rules say has to happen next.
pub type Step =
  | elect(Candidate)
  | transfer
  | eliminate(Candidate)
  | draw(tied: List<Candidate>)
  | finish(Board)

pub fn Count.start(election: Election) -> Count {
  Count {
    cast: election.ballots_cast(),
    seats: election.seats,
    standings: List.filled(election.names.size, Standing.hopeful),
    piles: merged(election.ballots.map(ballot => new_pile(ballot))),
    scale: Nat.from_u64(1),
    is_transfer_due: false,
  }
}

fn new_pile(ballot: Ballot) -> Pile {
  Pile { ranking: ballot.ranking, votes: Nat.from_u64(u64(ballot.copies)) }
}

// Returns one pile for each ranking that's worth anything, in a fixed order.
fn merged(take piles: List<Pile>) -> List<Pile> {
  piles.sort_by(pile => pile.ranking[..])
  var distinct = List<Pile>()
  for pile in take piles {
    if pile.votes.is_zero() { continue }

    last = distinct.size - 1
    if last >= 0 and distinct[last].ranking == pile.ranking {
      distinct[last].votes = distinct[last].votes.add(pile.votes)
    } else {
      distinct.push(pile)
    }
  }

  distinct
}

// The Droop quota.
pub fn Count.quota(self) -> Int { @cast / (@seats + 1) + 1 }

fn Count.quota_units(self) -> Nat { Nat.from_u64(u64(@quota())).mul(@scale) }

pub fn Count.candidates(self, standing: Standing) -> List<Candidate> {
  var found = List<Candidate>()
  for candidate, each in @standings {
    if each == standing { found.push(candidate) }
  }

  found
}

pub fn Count.tally(self) -> Tally {
  quota = @quota_units()
  var held = @standings.map(standing => if standing == :elected { copy quota } else { Nat.zero() })
  var transferred = Nat.zero(), exhausted = Nat.zero()
  for pile in @piles {
    match pile.ranking.first() {
      none => exhausted = exhausted.add(pile.votes)
      some(holder) if @standings[holder] == :hopeful => held[holder] = held[holder].add(pile.votes)
      some(_) => transferred = transferred.add(pile.votes)
    }
  }

  Tally { held, transferred, exhausted, scale: @scale }
}

// Returns the board, once the seats are full or there's nobody left to spare.
fn Count.board(self) -> Board? {
  is_full = @standings.count(standing => standing == :elected) == @seats
  var board = Board()
  for candidate, standing in @standings {
    if standing == :elected or (standing == :hopeful and not is_full) { board.push(candidate) }
  }

  if board.size == @seats { board } else { none }
}

// Returns those of the hopefuls who hold the fewest votes.
fn last_placed(hopefuls: [Candidate], held: [Nat]) -> List<Candidate> {
  var last = List<Candidate>()
  for candidate in hopefuls {
    order = if last.is_empty() { 0 } else { held[candidate].compare(held[last[0]]) }
    if order < 0 { last.clear() }
    if order <= 0 { last.push(candidate) }
  }

  last
}

pub fn Count.next_step(self) -> Step {
  if @board() is some(board) { return :finish(board) }

  // Everyone with a quota is elected before any votes move, so no surplus has to go first.
  tally = @tally()
  quota = @quota_units()
  hopefuls = @candidates(:hopeful)
  if hopefuls.first_where(candidate => tally.held[candidate].compare(quota) >= 0) is some(winner) {
    return :elect(winner)
  }

  if @is_transfer_due { return :transfer }

  last = last_placed(hopefuls, tally.held)
  if last.size == 1 { :eliminate(last[0]) } else { :draw(last) }
}

fn Pile.is_with(self, candidate: Candidate) -> Bool { @ranking.first() == candidate }

// The winner keeps a quota, and each of their piles shrinks to its share of the surplus.
pub fn Count.elect(edit self, winner: Candidate) {
  require @standings[winner] == :hopeful

  var total = Nat.zero()
  for pile in @piles {
    if pile.is_with(winner) { total = total.add(pile.votes) }
  }

  surplus = total.checked_sub(@quota_units()) else panic("a winner has a quota")

  // To multiply some piles by surplus / total without rounding, split each unit into `total` parts.
  for edit pile in @piles {
    pile.votes = pile.votes.mul(if pile.is_with(winner) { surplus } else { total })
  }

  @scale = @scale.mul(total)
  @standings[winner] = :elected
  @is_transfer_due = true
  @use_largest_unit()
}

pub fn Count.eliminate(edit self, loser: Candidate) {
  require @standings[loser] == :hopeful

  @standings[loser] = :eliminated
  @is_transfer_due = true
}

// Returns the hopefuls who have no votes, if the seats can be filled without them. They have
// nothing to pass on, so they'd go out one after another, whatever order the lots chose.
pub fn Count.doomed(self) -> List<Candidate> {
  hopefuls = @candidates(:hopeful)
  without_votes = hopefuls.filter(candidate => not @piles.any(pile => pile.is_with(candidate)))
  others = @candidates(:elected).size + hopefuls.size - without_votes.size
  if others >= @seats { without_votes } else { [] }
}

// Settles a tie against `loser`. The doomed all go out at once, since drawing among n of them one
// by one would pass through 2^n situations to reach the same one.
pub fn Count.lose_lot(edit self, loser: Candidate) {
  doomed = @doomed()
  @eliminate(loser)
  for other in doomed {
    if other != loser { @eliminate(other) }
  }
}

// Moves each pile to its first hopeful candidate.
pub fn Count.transfer(edit self) {
  var piles = List<Pile>()
  for pile in @piles {
    ranking = pile.ranking.filter(candidate => @standings[candidate] == :hopeful)
    piles.push(Pile { ranking, votes: pile.votes })
  }

  @piles = merged(piles)
  @is_transfer_due = false
  @use_largest_unit()
}

// Puts the votes in lowest terms, which keeps them short and makes equal situations look alike.
fn Count.use_largest_unit(edit self) {
  one = Nat.from_u64(1)
  var common = copy @scale
  for pile in @piles {
    if common == one { return }
    common = common.gcd(pile.votes)
  }

  for edit pile in @piles { pile.votes = divide_exactly(pile.votes, common) }
  @scale = divide_exactly(@scale, common)
}

fn divide_exactly(number: Nat, divisor: Nat) -> Nat {
  division = number.div_rem(divisor) else panic("a common divisor isn't zero")
  if not division.remainder.is_zero() { panic("a common divisor leaves no remainder") }
  division.quotient
}

// Carries on until the count needs a draw or has a board.
pub fn Count.advance(edit self) {
  loop {
    match @next_step() {
      :elect(winner) => @elect(winner)
      :transfer => @transfer()
      :eliminate(loser) => @eliminate(loser)
      :draw(_) | :finish(_) => return
    }
  }
}
