part of precedence

// What a hopeful is compared by once a round is added, the weightier part first.
spec fn Precedence.key(self, held: [Nat], candidate: Int) -> (Int, Int) {
  place: Int = @places.get(candidate) else 0
  votes = held.get(candidate)?.value() else 0
  if @rule == :backward { (votes, place) } else { (place, votes) }
}

spec fn Precedence.comes_lower(self, held: [Nat], one: Int, other: Int) -> Bool {
  (a, b) = (@key(held, one), @key(held, other))
  a.0 < b.0 or (a.0 == b.0 and a.1 < b.1)
}

spec fn Precedence.place_among(self, hopefuls: [Candidate], held: [Nat], one: Int) -> Int {
  hopefuls.count(other => @comes_lower(held, other, one))
}

// Whoever has the lower key has fewer hopefuls behind them, so the places keep the order.
proof fn places_follow_rounds(
  before: Precedence,
  after: Precedence,
  hopefuls: [Candidate],
  held: [Nat],
  latest: Round,
) {
  require before.rule != :lot, after.rule == before.rule
  require before.places.size == held.size, after.places.size == held.size
  require every each in hopefuls {
    each < held.size
      and latest.votes(each) == held[each].value()
      and after.places[each] == before.place_among(hopefuls, held, each)
  }

  spec rounds = with_latest(before.as_rounds(), latest, before.rule)
  claim after.orders_as(rounds, hopefuls)
}

proof fn narrowed_by_place(precedence: Precedence, tied: [Candidate]) {
  spec places = precedence.places

  require precedence.rule != :lot, every each in tied { each < places.size }

  claim narrowed(tied, precedence.as_rounds())
    == tied.filter(one => tied.all(other => places[one] <= places[other]))

  round = Round { held: places }
  prove narrowed(tied, [round]) == round.fewest(tied)
  prove every one in tied {
    round.is_fewest(tied, one) == tied.all(other => places[one] <= places[other])
  }

  filter_same(
    tied,
    one => round.is_fewest(tied, one),
    one => tied.all(other => precedence.is_no_higher(one, other)),
  )
}

spec fn Precedence.is_no_higher(self, one: Int, other: Int) -> Bool {
  (@places.get(one) else 0) <= (@places.get(other) else 0)
}
