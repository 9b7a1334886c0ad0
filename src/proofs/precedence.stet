part of precedence

// What a hopeful is compared by once a round is added, the weightier part first.
spec fn Precedence.key(self, held: [Nat], candidate: Int) -> (Int, Int) {
  place: Int = @places.get(candidate) else 0
  votes = held.get(candidate)?.value() else 0
  if @rule == :backward { (votes, place) } else { (place, votes) }
}

spec fn Precedence.comes_lower(self, held: [Nat], one: Int, other: Int) -> Bool {
  (a, b) = (@key(held, one), @key(held, other))
  a.0 < b.0 or (a.0 == b.0 and a.1 < b.1)
}

spec fn Precedence.place_among(self, hopefuls: [Candidate], held: [Nat], one: Int) -> Int {
  hopefuls.count(other => @comes_lower(held, other, one))
}

proof fn count_grows(xs: [Candidate], narrow: fn(Candidate) -> Bool, wide: fn(Candidate) -> Bool) {
  require every x in xs { wide(x) or not narrow(x) }
  decreases xs.size
  claim xs.count(narrow) <= xs.count(wide)
  claim if any x in xs { wide(x) and not narrow(x) } { xs.count(narrow) < xs.count(wide) }

  if xs.size > 0 { count_grows(xs[1..], narrow, wide) }
}

proof fn places_keep_order(
  before: Precedence,
  hopefuls: [Candidate],
  held: [Nat],
  one: Candidate,
  other: Candidate,
) {
  require hopefuls.has(one)
  claim (before.place_among(hopefuls, held, one) < before.place_among(hopefuls, held, other))
    == before.comes_lower(held, one, other)

  if before.comes_lower(held, one, other) {
    count_grows(
      hopefuls,
      each => before.comes_lower(held, each, one),
      each => before.comes_lower(held, each, other),
    )
  } else {
    count_grows(
      hopefuls,
      each => before.comes_lower(held, each, other),
      each => before.comes_lower(held, each, one),
    )
  }
}

proof fn behind_by_place(precedence: Precedence, one: Candidate, other: Candidate) {
  require precedence.rule != :lot, one < precedence.places.size, other < precedence.places.size
  claim is_behind(precedence.as_rounds(), one, other)
    == (precedence.places[one] < precedence.places[other])

  unfold precedence.as_rounds()
}

proof fn places_follow_rounds(
  before: Precedence,
  after: Precedence,
  hopefuls: [Candidate],
  held: [Nat],
  latest: Round,
) {
  require before.rule != :lot, after.rule == before.rule
  require before.places.size == held.size, after.places.size == held.size
  require every each in hopefuls {
    each < held.size
      and latest.votes(each) == held[each].value()
      and after.places[each] == before.place_among(hopefuls, held, each)
  }

  spec rounds = with_latest(before.as_rounds(), latest, before.rule)
  claim after.orders_as(rounds, hopefuls)

  prove every one in hopefuls {
    every other in hopefuls {
      is_behind(after.as_rounds(), one, other) == is_behind(rounds, one, other)
    }
  } by {
    behind_by_place(before, one, other)
    behind_by_place(before, other, one)
    behind_by_place(after, one, other)
    places_keep_order(before, hopefuls, held, one, other)
    rules.behind_with_latest(before.as_rounds(), latest, before.rule, one, other)
  }
}

proof fn narrowed_by_place(precedence: Precedence, tied: [Candidate]) {
  spec places = precedence.places

  require precedence.rule != :lot, every each in tied { each < places.size }

  claim narrowed(tied, precedence.as_rounds())
    == tied.filter(one => tied.all(other => places[one] <= places[other]))

  round = Round { held: places }
  unfold precedence.as_rounds()
  prove narrowed(tied, [round]) == round.fewest(tied)
  prove every one in tied {
    round.is_fewest(tied, one) == tied.all(other => places[one] <= places[other])
  }

  filter_same(
    tied,
    one => round.is_fewest(tied, one),
    one => tied.all(other => precedence.is_no_higher(one, other)),
  )
}

spec fn Precedence.is_no_higher(self, one: Int, other: Int) -> Bool {
  (@places.get(one) else 0) <= (@places.get(other) else 0)
}
