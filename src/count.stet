// The association's counting rules, one step at a time.
import big { Nat }
import ./election { Ballot, Board, Candidate, Election, Positive, Ranking, TieRule }
import ./fraction { divide_exactly }
import ./precedence { Precedence }
import ./rules { Paper, Position, droop_quota, narrowed, still_hopeful, worth_like }

pub type Standing = hopeful | elected | eliminated

// Ballots that will travel together, and what they're worth in all. They're with the first
// candidate of the ranking, and are exhausted if it's empty.
data Pile { ranking: Ranking, votes: Nat }

// It's worth something, and is with a hopeful unless it's exhausted.
spec fn Pile.is_in_play(self, standings: [Standing]) -> Bool {
  @votes.value() > 0 and (@ranking.size == 0 or standings.get(@ranking[0]) == :hopeful)
}

spec fn worth(piles: [Pile]) -> Int { piles.sum(pile => pile.votes.value()) }

spec fn worth_with(piles: [Pile], candidate: Candidate) -> Int {
  piles.sum(pile => if pile.is_with(candidate) { pile.votes.value() } else { 0 })
}

spec fn winners(standings: [Standing]) -> Int { standings.count(each => each == :elected) }

// A count in progress. It keeps no more of how it got here than the rule for ties needs, so two
// routes to the same situation give equal values.
pub type Count {
  pub readonly cast: Int where it >= 0,
  pub readonly seats: Positive,
  pub readonly standings: List<Standing>,
  piles: List<Pile>,       // A winner keeps a quota, which is in no pile.
  scale: Nat,              // Votes are whole numbers of a unit, and this many units make one vote.
  is_transfer_due: Bool,   // Some rankings may still name a candidate who is no longer hopeful.
  precedence: Precedence,  // by the rounds so far, this one included
}
  claim @scale.value() > 0
  // No vote is lost or invented.
  claim worth(@piles) + winners(@standings) * droop_quota(@cast, @seats) * @scale.value()
    == @cast * @scale.value()
  // The seats are never overfilled, and there are always enough candidates left to fill them.
  claim winners(@standings) <= @seats <= @standings.count(each => each != :eliminated)
  claim every pile in @piles {
    every candidate in pile.ranking { candidate < @standings.size }
  }
  claim @is_transfer_due or every pile in @piles { pile.is_in_play(@standings) }
  claim @precedence.has_room_for(@standings.size)
  claim every method { @cast == old @cast and @seats == old @seats }

spec fn as_papers(piles: [Pile]) -> [Paper] {
  piles.map(pile => Paper { ranking: pile.ranking, value: pile.votes.value() })
}

// This count, in the terms of the rules.
pub spec fn Count.position(self) -> Position {
  Position {
    seats: @seats,
    quota: droop_quota(@cast, @seats),
    standings: @standings,
    papers: as_papers(@piles),
    scale: @scale.value(),
    is_transfer_due: @is_transfer_due,
    tie_rule: @precedence.rule,
    rounds: @precedence.as_rounds(),
  }
}

// Where the votes are. `scale` units make one vote.
pub type Tally {
  pub readonly held: List<Nat>,   // by each candidate
  pub readonly transferred: Nat,  // on their way from a winner or a loser
  pub readonly exhausted: Nat,
  pub readonly scale: Nat,
}

fn Tally.total_held(self) -> Nat {
  claim result.value() == @held.sum(votes => votes.value())

  var total = Nat.zero()
  for votes in @held { total = total.add(votes) }
  total
}

// A tally with the candidates' votes added together.
pub type Totals {
  pub readonly held: Nat,
  pub readonly transferred: Nat,
  pub readonly exhausted: Nat,
  pub readonly scale: Nat,
  pub readonly cast: Int where it >= 0,
}
  claim @scale.value() > 0
  claim @held.value() + @transferred.value() + @exhausted.value() == @cast * @scale.value()

// What the rules say has to happen next.
pub type Step =
  | elect(Candidate)
  | transfer
  | eliminate(Candidate)         // who is last, alone or by the earlier rounds
  | draw(tied: List<Candidate>)  // those in the lot
  | finish(Board)

// The ballots are sorted before anything else looks at them, so their order can't matter.
pub fn Count.start(election: Election) -> Count {
  claim result.cast == election.ballots.sum(ballot => ballot.copies)
  claim result.position().is_like(rules.start(election))

  var count =
    first_count(election.sorted_ballots(), election.names.size, election.seats, election.tie_rule)
  spec before = count.position()
  prove before.is_like(rules.before_round_one(election))
  count.begin_round()
  proof rules.round_begins_alike(count.position(), before, rules.before_round_one(election))
  count
}

fn first_count(ballots: [Ballot], candidates: Size, seats: Positive, tie_rule: TieRule) -> Count {
  proved require seats <= candidates
  proved require every ballot in ballots {
    every each in ballot.ranking { each < candidates }
  }

  claim result.cast == ballots.sum(ballot => ballot.copies)
  claim every sample: Paper {
    worth_like(as_papers(result.piles), sample)
      == ballots.sum(ballot => if ballot.ranking == sample.ranking { ballot.copies } else { 0 })
  }

  Count {
    cast: ballots.sum(ballot => ballot.copies),
    seats,
    standings: List.filled(candidates, Standing.hopeful),
    piles: merged(ballots.map(ballot => new_pile(ballot))),
    scale: Nat.from_u64(1),
    is_transfer_due: false,
    precedence: Precedence(tie_rule, candidates),
  }
}

fn new_pile(ballot: Ballot) -> Pile {
  Pile { ranking: ballot.ranking, votes: Nat.from_u64(u64(ballot.copies)) }
}

// Returns one pile for each ranking that's worth anything, in a fixed order.
fn merged(take piles: List<Pile>) -> List<Pile> {
  claim worth(result) == worth(old piles)
  claim every pile in result { pile.votes.value() > 0 }
  claim every pile in result {
    any source in old piles { source.ranking == pile.ranking }
  }

  claim every sample: Paper {
    worth_like(as_papers(result), sample) == worth_like(as_papers(old piles), sample)
  }

  piles.sort_by(pile => pile.ranking[..])
  var distinct = List<Pile>()
  spec sorted = piles
  for at, pile in take piles {
    invariant worth(distinct) == worth(sorted[..at])
    invariant every sample: Paper {
      worth_like(as_papers(distinct), sample) == worth_like(as_papers(sorted[..at]), sample)
    }

    if pile.votes.is_zero() { continue }

    last = distinct.size - 1
    if last >= 0 and distinct[last].ranking == pile.ranking {
      distinct[last].votes = distinct[last].votes.add(pile.votes)
    } else {
      distinct.push(pile)
    }
  }

  distinct
}

pub fn Count.quota(self) -> Int { @cast / (@seats + 1) + 1 }

fn Count.quota_units(self) -> Nat { Nat.from_u64(u64(@quota())).mul(@scale) }

pub fn Count.candidates(self, standing: Standing) -> List<Candidate> {
  claim result == @position().candidates().filter(each => @standings.get(each) == standing)
  claim result.size == @position().number(standing)
  claim every candidate in result { @standings.get(candidate) == standing }
  claim every candidate, each in @standings {
    if each == standing { result.has(candidate) }
  }

  var found = List<Candidate>()
  for candidate, each in @standings {
    if each == standing { found.push(candidate) }
  }

  found
}

// Gives each winner a quota, and everyone else nothing.
fn kept_votes(standings: [Standing], quota: Nat) -> List<Nat> {
  claim result.size == standings.size
  claim result.sum(votes => votes.value()) == winners(standings) * quota.value()
  claim every at, standing in standings {
    if standing != :elected { result[at].value() == 0 }
  }

  var kept = List<Nat>()
  for standing in standings {
    kept.push(if standing == :elected { quota } else { Nat.zero() })
  }

  kept
}

pub fn Count.tally(self) -> Tally {
  // Held, transferred and exhausted votes add up exactly to the ballots cast.
  claim result.held.sum(votes => votes.value())
      + result.transferred.value()
      + result.exhausted.value()
    == @cast * result.scale.value()
  claim result.scale.value() > 0
  claim result.held.size == @standings.size
  claim every candidate, standing in @standings {
    if standing == :hopeful {
      result.held[candidate].value() == worth_with(@piles, candidate)
    }
  }

  quota = @quota_units()
  var held = kept_votes(@standings, quota)
  var transferred = Nat.zero(), exhausted = Nat.zero()
  for at, pile in @piles {
    invariant held.sum(votes => votes.value()) + transferred.value() + exhausted.value()
      == winners(@standings) * quota.value() + worth(@piles[..at])

    match pile.ranking.first() {
      none => exhausted = exhausted.add(pile.votes)
      some(holder) if @standings[holder] == :hopeful => held[holder] = held[holder].add(pile.votes)
      some(_) => transferred = transferred.add(pile.votes)
    }
  }

  Tally { held, transferred, exhausted, scale: @scale }
}

pub fn Count.totals(self) -> Totals {
  spec exact = @tally()
  claim result.held.value() == exact.held.sum(votes => votes.value())
  claim result.transferred == exact.transferred and result.exhausted == exact.exhausted
  claim result.scale == exact.scale and result.cast == @cast

  tally = @tally()
  Totals {
    held: tally.total_held(),
    transferred: tally.transferred,
    exhausted: tally.exhausted,
    scale: tally.scale,
    cast: @cast,
  }
}

// The board has a different candidate in each seat. It has all the winners, and none of the losers.
spec fn Count.is_full_board(self, board: [Candidate]) -> Bool {
  board.size == @seats
    and (every at in 1..board.size { board[at - 1] < board[at] })
    and (every member in board {
      member < @standings.size and @standings[member] != :eliminated
    })
    and (every candidate, standing in @standings {
      if standing == :elected { board.has(candidate) }
    })
}

// Returns the board, once the seats are full or those who remain are just enough to fill them.
fn Count.board(self) -> Board? {
  claim if result is some(board) { @is_full_board(board) and board == @position().board() }
  claim (result is not none) == @position().is_over()

  prove @standings.count(each => each != :eliminated)
    == @position().number(:elected) + @position().number(:hopeful)
  is_full = @standings.count(standing => standing == :elected) == @seats
  var board = Board()
  for candidate, standing in @standings {
    invariant board == range_list(0, candidate).filter(each => @position().sits(each))
    invariant board.size
      == winners(@standings[..candidate])
        + if is_full { 0 } else { @standings[..candidate].count(each => each == :hopeful) }

    if standing == :elected or (standing == :hopeful and not is_full) { board.push(candidate) }
  }

  if board.size == @seats { board } else { none }
}

spec fn units(held: [Nat], candidate: Int) -> Int { held.get(candidate)?.value() else 0 }

spec fn level_with(candidate: Int, hopefuls: [Int], held: [Nat]) -> [Int] {
  hopefuls.filter(each => units(held, each) == units(held, candidate))
}

// Returns those of the hopefuls who hold the fewest votes.
pub fn last_placed(hopefuls: [Candidate], held: [Nat]) -> List<Candidate> {
  require every candidate in hopefuls { candidate < held.size }
  claim if result.size > 0 { result == level_with(result[0], hopefuls, held) }
  claim every one in result {
    hopefuls.has(one) and every other in hopefuls { held[one].value() <= held[other].value() }
  }

  claim every one in hopefuls {
    result.has(one) or (result.size > 0 and held[result[0]].value() < held[one].value())
  }

  var last = List<Candidate>()
  for at, candidate in hopefuls {
    invariant at == 0 or (last.size > 0 and last == level_with(last[0], hopefuls[..at], held))
    invariant every one in hopefuls[..at] { held[last[0]].value() <= held[one].value() }

    order = if last.is_empty() { 0 } else { held[candidate].compare(held[last[0]]) }
    if order < 0 { last.clear() }
    if order <= 0 { last.push(candidate) }
  }

  last
}

// The next three say who may win or go out, from the piles themselves. `Step.follows` only holds a
// step to `Position.next_move`, so it would stay true if the rules and the code shared a slip, such
// as putting someone out while another has a quota, or missing one of those who are last.
spec fn Count.has_quota(self, candidate: Candidate) -> Bool {
  @standings.get(candidate) == :hopeful
    and worth_with(@piles, candidate) >= droop_quota(@cast, @seats) * @scale.value()
}

spec fn Count.is_last(self, candidate: Candidate) -> Bool {
  @standings.get(candidate) == :hopeful and every other, standing in @standings {
    if standing == :hopeful { worth_with(@piles, candidate) <= worth_with(@piles, other) }
  }
}

// Nobody has a quota, and these are what the rounds leave of the hopefuls with the fewest votes.
spec fn Count.may_go_out(self, losers: [Candidate]) -> Bool {
  last = @position().last_placed()
  losers == narrowed(last, @precedence.as_rounds()) and every candidate, _ in @standings {
    not @has_quota(candidate) and last.has(candidate) == @is_last(candidate)
  }
}

// This is the step that the rules call for.
pub spec fn Step.follows(self, position: Position) -> Bool {
  match position.next_move() {
    :finish => self is :finish(board) and board == position.board()
    :elect(first) => self is :elect(winner) and winner == first
    :transfer => self is :transfer
    :eliminate_one_of(at_risk) if at_risk.size == 1 =>
      self is :eliminate(loser) and loser == at_risk[0]
    :eliminate_one_of(at_risk) => self is :draw(tied) and tied == at_risk
  }
}

pub fn Count.next_step(self) -> Step {
  claim result.follows(@position())
  claim if result is :draw(tied) { tied.size >= 2 }

  // By the piles, a winner has a quota, and a loser is last while nobody has one.
  claim match result {
    :elect(winner) => @has_quota(winner)
    :transfer => @is_transfer_due
    :eliminate(loser) => not @is_transfer_due and @may_go_out([loser])
    :draw(tied) => not @is_transfer_due and @may_go_out(tied)
    :finish(board) => @is_full_board(board)
  }

  if @board() is some(board) { return :finish(board) }

  // Everyone with a quota is elected before any votes move, so no surplus has to go first.
  tally = @tally()
  quota = @quota_units()
  hopefuls = @candidates(:hopeful)
  prove every each in hopefuls { each < tally.held.size }
  prove hopefuls == @position().hopefuls()
  prove every each in hopefuls { tally.held[each].value() == @position().votes(each) }
  if hopefuls.first_where(candidate => tally.held[candidate].compare(quota) >= 0) is some(winner) {
    return :elect(winner)
  }

  prove @position().first_with_quota() is none
  if @is_transfer_due { return :transfer }

  last = last_placed(hopefuls, tally.held)
  prove last == @position().last_placed() by {
    prove last.size > 0
    prove every one in hopefuls {
      (units(tally.held, one) == units(tally.held, last[0])) == @position().is_last(one)
    }
  }

  proof rules.someone_stays_in_the_tie(last, @precedence.as_rounds())
  tied = @precedence.narrow(last)
  prove tied == @position().at_risk()
  if tied.size == 1 { :eliminate(tied[0]) } else { :draw(tied) }
}

// Returns all the hopefuls with the fewest votes, whether or not the earlier rounds spare them.
pub fn Count.last_hopefuls(self) -> List<Candidate> {
  last_placed(@candidates(:hopeful), @tally().held)
}

fn Pile.is_with(self, candidate: Candidate) -> Bool { @ranking.first() == candidate }

fn votes_with(piles: [Pile], candidate: Candidate) -> Nat {
  claim result.value() == worth_with(piles, candidate)

  var total = Nat.zero()
  for pile in piles {
    if pile.is_with(candidate) { total = total.add(pile.votes) }
  }

  total
}

// Multiplies the candidate's piles by `theirs`, and the rest by `others`.
fn multiplied(piles: [Pile], candidate: Candidate, theirs: Nat, others: Nat) -> List<Pile> {
  claim worth(result)
    == worth(piles) * others.value()
      - worth_with(piles, candidate) * (others.value() - theirs.value())
  claim as_papers(result) == as_papers(piles).map(paper => Paper {
    ranking: paper.ranking,
    value: paper.value * if paper.is_with(candidate) { theirs.value() } else { others.value() },
  })

  var products = List<Pile>()
  for at, pile in piles {
    invariant worth(products)
      == worth(piles[..at]) * others.value()
        - worth_with(piles[..at], candidate) * (others.value() - theirs.value())

    factor = if pile.is_with(candidate) { theirs } else { others }
    products.push(Pile { ranking: pile.ranking, votes: pile.votes.mul(factor) })
  }

  products
}

// The winner keeps a quota, and each of their piles shrinks to its share of the surplus.
pub fn Count.elect(edit self, winner: Candidate) {
  require @standings[winner] == :hopeful
  proved require not @position().is_over(), @has_quota(winner)
  claim @position().is_like((old self).position().elect(winner))

  total = votes_with(@piles, winner)
  surplus = total.checked_sub(@quota_units()) else panic("a winner has a quota")

  // To multiply some piles by surplus / total without rounding, split each unit into `total` parts.
  @piles = multiplied(@piles, winner, theirs: surplus, others: total)
  @scale = @scale.mul(total)
  @standings[winner] = :elected
  @is_transfer_due = true
  @use_largest_unit()
}

pub fn Count.eliminate(edit self, loser: Candidate) {
  require @standings[loser] == :hopeful
  proved require not @position().is_over()
  claim @position() == (old self).position().eliminate(loser)

  @standings[loser] = :eliminated
  @is_transfer_due = true
}

// Returns the hopefuls who have no votes, if the seats can be filled without them. They have
// nothing to pass on, so they'd go out one after another, whatever order the lots chose.
pub fn Count.voteless_losers(self) -> List<Candidate> {
  claim @position().number(:elected) + @position().number(:hopeful) - result.size >= @seats
  claim if result.size > 0 and not @is_transfer_due {
    every each in @position().candidates() { result.has(each) == @position().is_voteless(each) }
  }

  hopefuls = @candidates(:hopeful)
  voteless = hopefuls.filter(candidate => not @piles.any(pile => pile.is_with(candidate)))
  prove if not @is_transfer_due {
    every each in hopefuls {
      @position().is_voteless(each) == not @piles.any(pile => pile.is_with(each))
    }
  }

  others = @candidates(:elected).size + hopefuls.size - voteless.size
  if others >= @seats { voteless } else { [] }
}

// They all go out at once, since drawing among n of them one by one would pass through 2^n
// situations to reach the same one.
pub fn Count.eliminate_voteless(edit self, voteless: [Candidate]) {
  proved require @position().next_move() is :eliminate_one_of(_)
  proved require voteless == @voteless_losers(), voteless.size > 0
  claim @position() == (old self).position().without_voteless()
  claim @position().number(:hopeful) == (old self).position().number(:hopeful) - voteless.size
  claim @position().number(:elected) == (old self).position().number(:elected)

  spec before = @position()
  for at, loser in voteless {
    invariant @position().number(:hopeful) == before.number(:hopeful) - at
    invariant @position().number(:elected) == before.number(:elected)
    invariant @seats == old @seats
      and @cast == old @cast
      and identical(@piles, old @piles)
      and @scale == old @scale
    invariant @standings.size == before.standings.size and (at == 0 or @is_transfer_due)
    invariant every each, standing in @standings {
      standing == if voteless[..at].has(each) { :eliminated } else { before.standings[each] }
    }

    @eliminate(loser)
  }

  prove every each in before.candidates() { voteless.has(each) == before.is_voteless(each) }
  prove @standings == before.without_voteless().standings
}

// Settles a tie against `loser`, or against all of the voteless if none of them is needed.
pub fn Count.lose_lot(edit self, loser: Candidate) {
  proved require @position().may_lose(loser)
  claim @position().moves_left() < (old self).position().moves_left()

  // The chances are just what they'd be if the loser went out alone.
  claim @position().has_chances_of((old self).position().eliminate(loser))

  spec before = @position()
  voteless = @voteless_losers()
  if voteless.is_empty() {
    @eliminate(loser)
  } else {
    @eliminate_voteless(voteless)
    prove before.can_drop_voteless()
    proof rules.dropping_settles_lot(before, voteless[0], loser)
  }
}

// Moves the votes on, which begins the next round.
pub fn Count.transfer(edit self) {
  claim @position().is_like((old self).position().transfer())

  @move_piles()
  spec moved = @position()
  @begin_round()
  proof rules.round_begins_alike(@position(), moved, (old self).position().move_papers())
}

fn Count.begin_round(edit self) {
  claim @position().is_like((old self).position().begin_round())

  if @precedence.rule == :lot { return }

  hopefuls = @candidates(:hopeful)
  held = @tally().held
  prove every each in hopefuls { @position().this_round().votes(each) == held[each].value() }
  @precedence = @precedence.with_round(hopefuls, held)
}

// Moves each pile to its first hopeful candidate.
fn Count.move_piles(edit self) {
  claim @position().is_like((old self).position().move_papers())

  var piles = List<Pile>()
  for at, pile in @piles {
    invariant piles.size == at
    invariant every done, moved in piles {
      moved.ranking == still_hopeful(@piles[done].ranking, @standings)
        and moved.votes == @piles[done].votes
    }

    ranking = pile.ranking.filter(candidate => @standings[candidate] == :hopeful)
    piles.push(Pile { ranking, votes: pile.votes })
  }

  prove as_papers(piles) == @position().move_papers().papers
  @piles = merged(piles)
  @is_transfer_due = false
  @use_largest_unit()
}

// Puts the votes in lowest terms, which keeps them short and makes equal situations look alike.
fn Count.use_largest_unit(edit self) {
  claim @position().is_like((old self).position())

  one = Nat.from_u64(1)
  var common = copy @scale
  for pile in @piles {
    if common == one { return }
    common = common.gcd(pile.votes)
  }

  spec left = @cast - winners(@standings) * droop_quota(@cast, @seats)
  prove worth(@piles) == left * @scale.value()
  @piles = divided(@piles, common)
  @scale = divide_exactly(@scale, common)
}

fn divided(piles: [Pile], divisor: Nat) -> List<Pile> {
  claim worth(result) * divisor.value() == worth(piles)
  claim every sample: Paper {
    worth_like(as_papers(result), sample) * divisor.value() == worth_like(as_papers(piles), sample)
  }

  var quotients = List<Pile>()
  for at, pile in piles {
    invariant worth(quotients) * divisor.value() == worth(piles[..at])
    invariant every sample: Paper {
      worth_like(as_papers(quotients), sample) * divisor.value()
        == worth_like(as_papers(piles[..at]), sample)
    }

    quotients.push(Pile { ranking: pile.ranking, votes: divide_exactly(pile.votes, divisor) })
  }

  quotients
}

// Carries on until the count needs a draw or has a board.
pub fn Count.advance(edit self) {
  claim terminates
  claim never panics except ["deep recursion", divide_exactly]
  claim @position().is_at_stop()
  claim @position().has_chances_of((old self).position())
  claim @position().moves_left() <= (old self).position().moves_left()

  loop {
    // No move that's forced changes a chance.
    invariant @position().has_chances_of((old self).position())
    decreases @position().moves_left()

    spec before = @position()
    match @next_step() {
      :elect(winner) => @elect(winner)
      :transfer => @transfer()
      :eliminate(loser) => @eliminate(loser)
      :draw(_) | :finish(_) => return
    }

    proof rules.forced_move_keeps_chances(before, @position())
  }
}
