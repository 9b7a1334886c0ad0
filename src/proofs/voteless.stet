// Why candidates with no votes can go out together, though the rules draw among them one by one.
part of rules

// All the hopefuls who have no votes are out.
pub spec fn Position.without_voteless(self) -> Position {
  standings = @candidates()
    .map(each => if @is_voteless(each) { Standing.eliminated } else { @standings[each] })
  Position { ..self, standings, is_transfer_due: true }
}

// Each paper is with a hopeful or is exhausted, nobody has a quota, and the seats can be filled
// without the voteless.
pub spec fn Position.can_drop_voteless(self) -> Bool {
  (every paper in @papers {
    paper.value >= 0 and (paper.ranking.size == 0 or @is_hopeful(paper.ranking[0]))
  })
    and (every each in @candidates() { not @is_hopeful(each) or @votes(each) < @quota * @scale })
    and @scale > 0
    and @quota > 0
    and @number(:elected) < @seats <= @number(:elected) + @without_voteless().number(:hopeful)
}

proof fn count_is_at_most(fewer: [Standing], more: [Standing]) {
  require fewer.size == more.size,
    every at, each in fewer { each != :hopeful or more[at] == :hopeful }
  decreases fewer.size
  claim fewer.count(each => each == :hopeful) <= more.count(each => each == :hopeful)

  if fewer.size > 0 { count_is_at_most(fewer[1..], more[1..]) }
}

// If nobody has a quota, the votes move before anything else can happen.
proof fn transfer_comes_next(position: Position, event: Event) {
  require position.is_transfer_due
  require every each in position.candidates() {
    not position.is_hopeful(each) or position.votes(each) < position.quota * position.scale
  }

  claim position.chance(event) == position.transfer().chance(event)

  prove position.first_with_quota() is none
}

proof fn no_paper_exceeds_votes(position: Position, candidate: Int) {
  require every paper in position.papers { paper.value >= 0 }
  claim position.votes(candidate) >= 0
  claim every paper in position.papers {
    not paper.is_with(candidate) or paper.value <= position.votes(candidate)
  }
}

proof fn nothing_moves(position: Position, loser: Int, candidate: Int) {
  require position.can_drop_voteless(), position.is_voteless(loser)
  claim position.eliminate(loser).transfer().votes(candidate) == position.votes(candidate)

  standings = position.eliminate(loser).standings
  prove every paper in position.papers {
    paper.value == 0 or still_hopeful(paper.ranking, standings).first() == paper.ranking.first()
  }
}

proof fn strike_out_twice(ranking: Ranking, first: [Standing], second: [Standing]) {
  require first.size == second.size,
    every at, each in second { each != :hopeful or first[at] == :hopeful }
  claim still_hopeful(still_hopeful(ranking, first), second) == still_hopeful(ranking, second)
}

proof fn dropping_moves_nothing(position: Position, candidate: Int) {
  require position.can_drop_voteless()
  claim position.without_voteless().move_papers().votes(candidate) == position.votes(candidate)

  standings = position.without_voteless().standings
  prove every paper in position.papers {
    paper.value == 0 or still_hopeful(paper.ranking, standings).first() == paper.ranking.first()
  }
}

// When one of them has gone out, the rest are still in the same plight.
proof fn one_fewer(position: Position, loser: Int) {
  require position.can_drop_voteless(), position.is_voteless(loser)

  spec next = position.eliminate(loser).transfer()
  claim next.can_drop_voteless()
  claim next.without_voteless().transfer().is_like(position.without_voteless().transfer())

  prove every each in position.candidates() { next.votes(each) == position.votes(each) } by {
    nothing_moves(position, loser, each)
  }

  prove next.without_voteless().standings == position.without_voteless().standings
  prove every paper in position.papers {
    still_hopeful(
      still_hopeful(paper.ranking, next.standings),
      position.without_voteless().standings,
    ) == still_hopeful(paper.ranking, position.without_voteless().standings)
  } by {
    strike_out_twice(paper.ranking, next.standings, position.without_voteless().standings)
  }

  // Going out alone adds a round, but the next has the same votes.
  moved = position.without_voteless().move_papers()
  prove next.without_voteless().move_papers().papers == moved.papers
  same_papers_same_round(next.without_voteless().move_papers(), moved)
  extra = position.eliminate(loser).move_papers().this_round()
  prove every each in 0..moved.standings.size {
    extra.votes(each) == moved.this_round().votes(each)
  } by {
    nothing_moves(position, loser, each)
    dropping_moves_nothing(position, each)
  }

  repeated_round(position.rounds, extra, moved.this_round(), position.tie_rule, moved.standings)
}

proof fn same_papers_same_round(a: Position, b: Position) {
  require a.papers == b.papers, a.standings == b.standings
  claim a.this_round() == b.this_round()
}

proof fn voteless_are_last(position: Position, loser: Int) {
  require position.can_drop_voteless(), position.is_voteless(loser), not position.is_transfer_due
  claim position.next_move() == :eliminate_one_of(position.at_risk())
  claim position.last_placed().has(loser) and position.at_risk().size > 0
  claim every each in position.last_placed() { position.is_voteless(each) }
  claim every each in position.at_risk() { position.is_voteless(each) }

  count_is_at_most(position.without_voteless().standings, position.eliminate(loser).standings)
  prove position.first_with_quota() is none
  prove every each in position.hopefuls() { position.votes(each) >= 0 } by {
    no_paper_exceeds_votes(position, each)
  }

  prove position.hopefuls().has(loser)
  prove position.is_last(loser)
  someone_stays_in_the_tie(position.last_placed(), position.rounds)
}

proof fn dropping_keeps_chances(position: Position, loser: Int, event: Event) {
  require position.can_drop_voteless(), position.is_voteless(loser)
  decreases position.number(:hopeful)
  claim position.eliminate(loser).chance(event) == position.without_voteless().chance(event)

  next = position.eliminate(loser).transfer()
  one_fewer(position, loser)
  transfer_comes_next(position.eliminate(loser), event)
  transfer_comes_next(position.without_voteless(), event)
  transfer_comes_next(next.without_voteless(), event)
  like_chances(next.without_voteless().transfer(), position.without_voteless().transfer(), event)
  if next.candidates().first_where(each => next.is_voteless(each)) is some(another) {
    voteless_are_last(next, another)
    prove every each in next.at_risk() {
      next.eliminate(each).chance(event) == next.without_voteless().chance(event)
    } by {
      dropping_keeps_chances(next, each, event)
    }

    ratio.average_of_equals(
      next.chances_if_out(next.at_risk(), event),
      next.without_voteless().chance(event),
    )
  } else {
    prove position.without_voteless() == position.eliminate(loser)
  }
}

pub proof fn dropping_settles_lot(position: Position, voteless: Int, loser: Int) {
  require position.can_drop_voteless(), position.is_voteless(voteless), position.may_lose(loser)
  claim position.without_voteless().has_chances_of(position.eliminate(loser))

  voteless_are_last(position, voteless)
  prove every event: Event {
    position.eliminate(loser).chance(event) == position.without_voteless().chance(event)
  } by {
    dropping_keeps_chances(position, loser, event)
  }
}
