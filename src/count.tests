import ./testing/samples { Sketch, election_of }

fn Count.after(self, loser: Candidate) -> Count {
  proved require @position().may_lose(loser)

  var next = copy self
  next.eliminate(loser)
  next.advance()
  next
}

fn advanced(seats: Positive, lines: Str, tie_rule: TieRule = :lot) -> Count {
  var count = Count.start(election_of(seats, lines, tie_rule))
  count.advance()
  count
}

// Lists the votes held by each candidate, then those transferred and exhausted, and then the scale.
fn Count.figures(self) -> Text {
  tally = @tally()
  "{tally.held} {tally.transferred} {tally.exhausted} /{tally.scale}"
}

test "the quota is the least that one candidate too many couldn't all reach" {
  for (seats, cast, quota) in [(1, 60, 31), (2, 60, 21), (3, 60, 16), (3, 59, 15), (3, 1, 1)] {
    expect Count.start(election_of(seats, "A, B, C; {cast}: A")).quota() == quota
  }
}

test "a surplus moves on as exact fractions" {
  var count = Count.start(election_of(2, "A, B, C; 4: A > B; 2: A > C; A; 2: B; 3: C"))
  expect count.next_step() == :elect(0)

  // A keeps 5 of 7 votes, so each of those ballots is now worth 2/7.
  count.elect(0)
  expect count.figures() == "[35, 14, 21] 14 0 /7"
  expect count.next_step() == :transfer

  count.transfer()
  expect count.figures() == "[35, 22, 25] 0 2 /7"
  expect count.next_step() == :eliminate(1)
}

test "two winners at once receive nothing from each other" {
  count = advanced(3, "A, B, C, D; 5: A > B > C; 5: B > A > D; C; D")
  expect count.figures() == "[4, 4, 2, 2] 0 0 /1"
  expect count.next_step() == :draw([2, 3])
}

test "fractions that add up to the same amount are a tie" {
  // B gets 1/10 and 2/10 of a vote, and C gets 3/10, which floating point would tell apart.
  count = advanced(2, "A, B, C, D; A > B; 2: A > B > C; 3: A > C; 4: A; 5: B; 5: C; 6: D")
  expect count.next_step() == :draw([1, 2])
}

test "the last candidates standing fill the seats without a quota" {
  expect advanced(2, "A, B, C; 9: A; 2: B; C").next_step() == :finish([0, 1])
  expect advanced(2, "A, B; A").next_step() == :finish([0, 1])
}

test "two routes to one situation give equal counts" {
  count = advanced(1, "A, B, C, D, E; A > B > D; B > A > E; C; 3: D; 3: E")
  expect count.next_step() == :draw([0, 1, 2])
  expect count.after(0).next_step() == :draw([3, 4])
  expect count.after(0) == count.after(1)
}

test "the two directions can settle one tie differently" {
  // A and B have 4 and 5 votes in round 1, then 6 and 5, and then 7 each.
  lines = "A, B, C, D; 4: A; 5: B; 2: C > A; D > A; 2: D > B"
  expect advanced(1, lines, :lot).next_step() == :draw([0, 1])
  expect advanced(1, lines, :backward).next_step() == :finish([0])
  expect advanced(1, lines, :forward).next_step() == :finish([1])
}

test "two routes stay apart if their rounds put the hopefuls in different orders" {
  tie_rule = each(TieRule.all)
  count = advanced(1, "A, B, C, D, E, F; A > C; B > D; 5: C; 5: D; 3: E; 3: F", tie_rule)
  expect count.after(each(0, 1)).next_step() == :draw([4, 5])
  expect (count.after(0) == count.after(1)) == (tie_rule == :lot)
}

test "the round of the tie counts toward that order" {
  // C or D leads in round 2, by who went out first. D leads in round 3 either way.
  tie_rule = each(TieRule.all)
  count = advanced(1, "A, B, C, D, E, F; A > C; A; 2: B > D; 5: C; 5: D; 3: E; 3: F", tie_rule)
  expect count.after(each(0, 1)).next_step() == :draw([4, 5])
  expect (count.after(0) == count.after(1)) == (tie_rule != :forward)
}

test "at every step the votes add up, and the last step fills the seats" (sketch: Sketch, lot: u8) {
  election = sketch.election(each(TieRule.all))
  var count = Count.start(election)
  loop {
    tally = count.tally()
    var total = tally.transferred.add(tally.exhausted)
    for votes in tally.held { total = total.add(votes) }
    expect total == Nat.from_u64(u64(election.ballots_cast())).mul(tally.scale)

    match count.next_step() {
      :elect(winner) => count.elect(winner)
      :transfer => count.transfer()
      :eliminate(loser) => count.eliminate(loser)
      :draw(tied) => count.eliminate(tied[lot % tied.size])
      :finish(board) => {
        expect board.size == election.seats
        expect count.candidates(:hopeful).all(
          candidate => board.has(candidate)
            or tally.held[candidate].compare(count.quota_units()) < 0
        )
        return
      }
    }
  }
}
