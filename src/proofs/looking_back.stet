// What looking back at the earlier rounds can never do.
part of rules

pub proof fn narrowed_are_level(tied: [Int], rounds: [Round], round: Round, one: Int, other: Int) {
  require rounds.has(round), narrowed(tied, rounds).has(one), narrowed(tied, rounds).has(other)
  decreases rounds.size
  claim round.votes(one) == round.votes(other)

  fewest = rounds[0].fewest(tied)
  prove fewest.has(one) and fewest.has(other)
  if rounds[0] != round { narrowed_are_level(fewest, rounds[1..], round, one, other) }
}

pub spec fn Position.by_lot_alone(self) -> Position {
  Position { ..self, tie_rule: :lot, rounds: [] }
}

proof fn one_loser_is_enough(position: Position, loser: Int, event: Event) {
  require position.may_lose(loser), position.eliminate(loser).chance(event).top > 0
  claim position.chance(event).top > 0

  if position.at_risk().find(loser) is some(at) {
    ratio.average_is_positive(position.chances_if_out(position.at_risk(), event), at)
  }
}

proof fn lots_alone_allow_the_move(position: Position) {
  spec plain = position.by_lot_alone()
  claim plain.board() == position.board()
  claim if position.next_move() is :eliminate_one_of(at_risk) {
    every loser in at_risk { plain.may_lose(loser) }
  } else {
    plain.next_move() == position.next_move()
  }

  filter_same(position.hopefuls(), each => position.is_last(each), each => plain.is_last(each))
}

pub proof fn lots_alone_could_do_it(position: Position, event: Event) {
  require position.chance(event).top > 0
  decreases position.moves_left()
  claim position.by_lot_alone().chance(event).top > 0

  plain = position.by_lot_alone()
  lots_alone_allow_the_move(position)
  match position.next_move() {
    :finish => {}
    :elect(winner) => {
      lots_alone_could_do_it(position.elect(winner), event)
      prove position.elect(winner).by_lot_alone() == plain.elect(winner)
    }
    :transfer => {
      lots_alone_could_do_it(position.transfer(), event)
      prove position.transfer().by_lot_alone() == plain.transfer()
    }
    :eliminate_one_of(at_risk) => {
      chances = position.chances_if_out(at_risk, event)
      ratio.one_is_positive(chances)
      if chances.find_where(chance => chance.top > 0) is some(at) {
        lots_alone_could_do_it(position.eliminate(at_risk[at]), event)
        one_loser_is_enough(plain, at_risk[at], event)
      }
    }
  }
}
