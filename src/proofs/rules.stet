part of rules

spec fn worth_where(papers: [Paper], is_wanted: fn(Paper) -> Bool) -> Int {
  papers.sum(paper => if is_wanted(paper) { paper.value } else { 0 })
}

proof fn without_ranking(papers: [Paper], gone: Paper, is_wanted: fn(Paper) -> Bool) {
  require every paper in papers {
    paper.ranking != gone.ranking or is_wanted(paper) == is_wanted(gone)
  }

  spec rest = papers.filter(paper => paper.ranking != gone.ranking)
  claim worth_where(papers, is_wanted)
    == worth_where(rest, is_wanted) + if is_wanted(gone) { worth_like(papers, gone) } else { 0 }
  claim every sample: Paper {
    worth_like(rest, sample)
      == if sample.ranking == gone.ranking { 0 } else { worth_like(papers, sample) }
  }
}

// If two heaps of papers are in proportion on each ranking, they are on any choice of rankings.
proof fn in_proportion(
  a: [Paper],
  a_scale: Int,
  b: [Paper],
  b_scale: Int,
  is_wanted: fn(Paper) -> Bool,
) {
  require every sample: Paper {
    worth_like(a, sample) * b_scale == worth_like(b, sample) * a_scale
  }

  require every x: Paper {
    every y: Paper { x.ranking != y.ranking or is_wanted(x) == is_wanted(y) }
  }

  decreases a.size + b.size
  claim worth_where(a, is_wanted) * b_scale == worth_where(b, is_wanted) * a_scale

  if a.size + b.size > 0 {
    gone = if a.size > 0 { a[0] } else { b[0] }
    without_ranking(a, gone, is_wanted)
    without_ranking(b, gone, is_wanted)
    in_proportion(
      a.filter(paper => paper.ranking != gone.ranking),
      a_scale,
      b.filter(paper => paper.ranking != gone.ranking),
      b_scale,
      is_wanted,
    )
  }
}

proof fn like_votes(a: Position, b: Position, candidate: Int) {
  require a.is_like(b)
  claim a.votes(candidate) * b.scale == b.votes(candidate) * a.scale

  in_proportion(a.papers, a.scale, b.papers, b.scale, paper => paper.is_with(candidate))
}

proof fn same_order(a: Int, a_other: Int, a_scale: Int, b: Int, b_other: Int, b_scale: Int) {
  require a_scale > 0,
    b_scale > 0,
    a * b_scale == b * a_scale,
    a_other * b_scale == b_other * a_scale
  claim (a <= a_other) == (b <= b_other)
}

pub proof fn like_moves(a: Position, b: Position) {
  require a.is_like(b)
  claim a.next_move() == b.next_move() and a.board() == b.board()

  prove every each in a.hopefuls() {
    (a.votes(each) >= a.quota * a.scale) == (b.votes(each) >= b.quota * b.scale)
  } by {
    like_votes(a, b, each)
    same_order(a.quota * a.scale, a.votes(each), a.scale, b.quota * b.scale, b.votes(each), b.scale)
  }

  prove every each in a.hopefuls() {
    every other in a.hopefuls() {
      (a.votes(each) <= a.votes(other)) == (b.votes(each) <= b.votes(other))
    }
  } by {
    same_order(a.votes(each), a.votes(other), a.scale, b.votes(each), b.votes(other), b.scale)
  }

  filter_same(a.hopefuls(), each => a.is_last(each), each => b.is_last(each))
  narrowed_alike(a.last_placed(), a.rounds, b.rounds, a.standings)
}

proof fn worth_after_electing(position: Position, winner: Int, sample: Paper) {
  require position.is_hopeful(winner)
  claim worth_like(position.elect(winner).papers, sample)
    == worth_like(position.papers, sample) * (
      position.votes(winner)
        - if sample.is_with(winner) { position.quota * position.scale } else { 0 }
    )

  sum_scaled(
    position.papers,
    position.votes(winner)
      - if sample.is_with(winner) { position.quota * position.scale } else { 0 },
    paper => if paper.ranking == sample.ranking { paper.value } else { 0 },
    paper => if paper.ranking == sample.ranking {
      paper.value * (
        position.votes(winner)
          - if paper.is_with(winner) { position.quota * position.scale } else { 0 }
      )
    } else {
      0
    },
  )
}

proof fn like_elections(a: Position, b: Position, winner: Int) {
  require a.is_like(b), a.is_hopeful(winner), a.quota > 0, a.votes(winner) >= a.quota * a.scale
  claim a.elect(winner).is_like(b.elect(winner))

  like_votes(a, b, winner)
  prove every sample: Paper {
    worth_like(a.elect(winner).papers, sample) * (b.scale * b.votes(winner))
      == worth_like(b.elect(winner).papers, sample) * (a.scale * a.votes(winner))
  } by {
    worth_after_electing(a, winner, sample)
    worth_after_electing(b, winner, sample)
    prove worth_like(a.papers, sample) * b.scale == worth_like(b.papers, sample) * a.scale
  }
}

proof fn like_transfers(a: Position, b: Position) {
  require a.is_like(b)
  claim a.transfer().is_like(b.transfer())

  prove every sample: Paper {
    worth_like(a.move_papers().papers, sample) * b.scale
      == worth_like(b.move_papers().papers, sample) * a.scale
  } by {
    in_proportion(
      a.papers,
      a.scale,
      b.papers,
      b.scale,
      paper => still_hopeful(paper.ranking, a.standings) == sample.ranking,
    )
  }

  like_rounds(a.move_papers(), b.move_papers())
}

pub proof fn each_chance_if_out(position: Position, losers: [Int], event: Event) {
  require every loser in losers { position.is_hopeful(loser) }

  about position.chances_if_out(losers, event)
  claim every at, loser in losers {
    position.chances_if_out(losers, event)[at] == position.eliminate(loser).chance(event)
  }
}

// Merging papers and reducing numbers changes no chance.
pub proof fn like_chances(a: Position, b: Position, event: Event) {
  require a.is_like(b), a.quota > 0
  decreases a.moves_left()
  claim a.chance(event) == b.chance(event)

  like_moves(a, b)
  if a.next_move() is :elect(winner) {
    like_elections(a, b, winner)
    like_chances(a.elect(winner), b.elect(winner), event)
  }

  if a.next_move() is :transfer {
    like_transfers(a, b)
    like_chances(a.transfer(), b.transfer(), event)
  }

  if a.next_move() is :eliminate_one_of(at_risk) {
    prove every loser in at_risk {
      a.eliminate(loser).chance(event) == b.eliminate(loser).chance(event)
    } by {
      fewer_to_order(a.rounds, b.rounds, a.standings, loser, :eliminated)
      like_chances(a.eliminate(loser), b.eliminate(loser), event)
    }

    prove a.chances_if_out(at_risk, event) == b.chances_if_out(at_risk, event)
  }
}

pub proof fn forced_move_keeps_chances(before: Position, after: Position) {
  require after.quota > 0
  require match before.next_move() {
    :finish => false
    :elect(winner) => after.is_like(before.elect(winner))
    :transfer => after.is_like(before.transfer())
    :eliminate_one_of(at_risk) => at_risk.size == 1 and after == before.eliminate(at_risk[0])
  }

  claim after.has_chances_of(before)

  prove every event: Event { after.chance(event) == before.chance(event) } by {
    if before.next_move() is :elect(winner) { like_chances(after, before.elect(winner), event) }

    // A transfer merges piles too.
    if before.next_move() is :transfer { like_chances(after, before.transfer(), event) }
    if before.next_move() is :eliminate_one_of(at_risk) {
      ratio.average_of_equals(before.chances_if_out(at_risk, event), after.chance(event))
    }
  }
}

pub proof fn every_ending_has_a_chance(position: Position, losers: [Int], board: [Int]) {
  require position.ends_in(losers, board)
  decreases position.moves_left()
  claim position.chance(:board(board)).top > 0

  if position.next_move() is :elect(winner) {
    every_ending_has_a_chance(position.elect(winner), losers, board)
  }

  if position.next_move() is :transfer {
    every_ending_has_a_chance(position.transfer(), losers, board)
  }

  if position.next_move() is :eliminate_one_of(at_risk) and at_risk.find(losers[0]) is some(at) {
    every_ending_has_a_chance(position.eliminate(losers[0]), losers[1..], board)
    ratio.average_is_positive(position.chances_if_out(at_risk, :board(board)), at)
  }
}
