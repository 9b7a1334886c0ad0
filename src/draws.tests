import random
import ./election { Ballot, Positive, TieRule }
import ./odds { seat_chance }
import ./testing/routes { route }
import ./testing/samples { Sketch, bloc_election, close_election, election_of, pairings }
import ./testing/slow_count { History, parts }

fn odds_of(election: Election) -> Odds {
  draws = follow(election)
  draws.odds(draws.first)
}

fn chances(election: Election) -> List<Text> {
  odds = odds_of(election)
  List.filled_by(election.names.size, candidate => "{seat_chance(odds, candidate)}")
}

fn as_odds(shares: Map<Board, Int>) -> Odds {
  var odds = Odds()
  for board, share in shares { odds[board] = Fraction.whole(u64(share)).divided_by(parts) }
  odds
}

fn slow_odds(histories: [History]) -> Odds {
  var shares = Map<Board, Int>()
  for history in histories {
    shares.get_or_insert(history.board, 0) += parts / history.one_in
  }

  as_odds(shares)
}

test "with no tie there's one board" {
  draws = follow(election_of(1, "A, B; 2: A; B"))
  expect draws.ties.is_empty()
  expect draws.first == :board([0])
}

test "a tie's chances depend on where the votes go next" {
  expect chances(election_of(1, "A, B, C; A > B; B > A; C > A")) == ["2/3", "1/3", "0"]
  expect chances(election_of(1, "A, B, C; A > C; B; 2: C")) == ["0", "0", "1"]
  expect chances(election_of(1, "A, B, C; A > B; B; 2: C")) == ["0", "1/4", "3/4"]
}

test "identical situations are merged" {
  // There are 10! / 3! orders of drawing, but only one tie for each set of 4 or more.
  lines = "A, B, C, D, E, F, G, H, I, J; A; B; C; D; E; F; G; H; I; J"
  election = election_of(3, lines, each(TieRule.all))
  expect follow(election).ties.size == 1024 - 1 - 10 - 45 - 120
  expect chances(election).all(chance => chance == "3/10")
}

test "candidates with no votes go out together, unless some of them are needed" {
  others = List.filled_by(40, at => "N{at}").join(", ")
  election = election_of(1, "A, B, {others}; A > N1; B > N2", each(TieRule.all))
  expect follow(election).ties.size == 2
  expect chances(election)[..4] == ["1/2", "1/2", "0", "0"]

  expect chances(election_of(2, "A, B, C, D; A; B")) == ["1", "1", "0", "0"]
  expect chances(election_of(2, "A, B, C, D; 3: A")) == ["1", "1/3", "1/3", "1/3"]
}

test "elections of sixty ballots agree with the slow count" {
  tie_rule = each(TieRule.all)
  var open = 0
  for seed in 0..250 {
    election = bloc_election(u64(seed), tie_rule)
    odds = odds_of(election)
    expect odds == slow_odds(slow_count.histories(election))
    if odds.size > 1 { open += 1 }
  }

  expect open >= 10  // The lots have to matter often enough for this to be a test of them.
}

test "the odds are those of following every draw one by one" (sketch: Sketch) {
  set_time_limit(120s)
  election = sketch.election(each(TieRule.all))
  expect odds_of(election) == slow_odds(slow_count.histories(election))
}

test "looking back agrees with the slow count, and gives no board that lots alone couldn't" {
  var with_fewer_boards = 0, where_direction_matters = 0
  for seed in 0..200 {
    by_lot = odds_of(close_election(u64(seed), :lot))
    by_rounds = [TieRule.backward, TieRule.forward].map(tie_rule => {
      election = close_election(u64(seed), tie_rule)
      odds = odds_of(election)
      expect odds == slow_odds(slow_count.histories(election))
      expect odds.all((board, _) => by_lot.has(board))
      odds
    })

    if by_rounds[0].size < by_lot.size { with_fewer_boards += 1 }
    if by_rounds[0] != by_rounds[1] { where_direction_matters += 1 }
  }

  expect with_fewer_boards >= 10 and where_direction_matters >= 5  // Or this wouldn't test them.
}

test "the chances of a seat add up to the seats" (sketch: Sketch) {
  election = sketch.election(each(TieRule.all))
  odds = odds_of(election)
  var total = Fraction.whole(0)
  for candidate in 0..election.names.size { total = total.add(seat_chance(odds, candidate)) }

  expect total == Fraction.whole(u64(election.seats))
}

test "no lot takes away the seats that a group has the quotas for" (sketch: Sketch) {
  election = sketch.election(each(TieRule.all))
  quota = Count.start(election).quota()
  odds = odds_of(election)
  for example in election.ballots {
    for size in 1..=example.ranking.size {
      group = example.ranking[..size].sorted()
      loyal = election.ballots.filter(ballot => ballot.ranking.first_items(size).sorted() == group)
      due = min(size, loyal.sum(ballot => ballot.copies) / quota)
      for board, _ in odds { expect board.count(member => group.has(member)) >= due }
    }
  }
}

test "shuffling the ballots one by one changes no chance" (sketch: Sketch, seed: u64) {
  election = sketch.election(each(TieRule.all))
  var ballots = election.ballots.flat_map(ballot => List.filled(ballot.copies, Ballot {
    ranking: ballot.ranking,
    copies: 1,
  }))

  var rng = random.new(seed)
  rng.shuffle(edit ballots)
  expect chances(Election { ..election, ballots }) == chances(election)
}

fn first_verdict(seats: Positive, lines: Str) -> Verdict {
  draws = follow(election_of(seats, lines))
  :tie(id) = draws.first else panic("the sample has a tie")
  draws.verdict(id)
}

test "each kind of tie" {
  expect first_verdict(1, "A, B; A; B") == :decisive
  expect first_verdict(1, "A, B, C, D; A; B; 3: C; 2: D") == :harmless
  expect first_verdict(1, "A, B, C, D; A; B; 3: C; 3: D") == :neutral
}

test "a tie is decisive if it changes the odds, even of the same two boards" {
  // B or D wins either way, but B's chance is 1/4 if A goes out, and 1/2 if C does.
  lines = "A, B, C, D; A > C; 2: B; C > B; 3: D"
  expect first_verdict(1, lines) == :decisive
  expect chances(election_of(1, lines)) == ["0", "3/8", "0", "5/8"]
}

test "a tie is decisive if it changes who sits with whom, though nobody's chance of a seat" {
  draws = follow(election_of(2, pairings))
  :tie(id) = draws.first else panic("the sample has a tie")
  branch_odds = draws.ties[id].branches.map(branch => draws.odds(branch.next))
  expect branch_odds.map(odds => odds.keys().sorted()) == [[[0, 3], [1, 2]], [[0, 2], [1, 3]]]
  for odds in branch_odds {
    expect List.filled_by(6, candidate => "{seat_chance(odds, candidate)}")
      == ["1/2", "1/2", "1/2", "1/2", "0", "0"]
  }

  expect draws.verdict(id) == :decisive
}

test "a tie is harmless exactly when all histories through it end alike" (sketch: Sketch) {
  set_time_limit(120s)
  election = sketch.election(each(TieRule.all))
  draws = follow(election)
  histories = slow_count.histories(election)
  for history in histories {
    for (id, lot) in route(draws, history) {
      others = slow_count.after(histories, lot.round.losers)
      expect (draws.verdict(id) == :harmless) == others.all(other => other.board == history.board)
    }
  }
}

test "a tie's chance is that of the histories through it" (sketch: Sketch) {
  election = sketch.election(each(TieRule.all))
  draws = follow(election)
  var shares = List.filled(draws.ties.size, 0)
  for history in slow_count.histories(election) {
    for (id, _) in route(draws, history) { shares[id] += parts / history.one_in }
  }

  expect draws.tie_chances() == shares.map(share => Fraction.whole(u64(share)).divided_by(parts))
}

test "nobody is in a lot with a candidate from whom an earlier round separates them" (seed: u64) {
  election = close_election(seed, each(:backward, :forward))
  draws = follow(election)
  for history in slow_count.histories(election) {
    for (id, lot) in route(draws, history) {
      tied = draws.ties[id].branches.map(branch => branch.loser)
      for round in history.rounds.filter(round => round.losers.size <= lot.round.losers.size) {
        expect Set.of(tied.map(candidate => "{round.votes[candidate]}")).size == 1
      }
    }
  }
}

// Shares out `weight` among the boards, when a cheat picks the loser of each unwitnessed draw.
fn Draws.rig(self, stop: Stop, weight: Int, edit cheat: random.Rng, edit shares: Map<Board, Int>) {
  match stop {
    :board(board) => shares.get_or_insert(board, 0) += weight
    :tie(id) => {
      branches = @ties[id].branches
      if @verdict(id) == :decisive {
        for branch in branches {
          @rig(branch.next, weight / branches.size, edit cheat, edit shares)
        }
      } else {
        @rig(branches[cheat.below(branches.size)].next, weight, edit cheat, edit shares)
      }
    }
  }
}

test "rigging every draw that has no witnesses changes no odds" (sketch: Sketch, seed: u64) {
  draws = follow(sketch.election(each(TieRule.all)))
  var cheat = random.new(seed), shares = Map<Board, Int>()
  draws.rig(draws.first, parts, edit cheat, edit shares)
  expect as_odds(shares) == draws.odds(draws.first)
}
