// All that a count has to remember of its rounds to break a tie: the order that they put the
// hopefuls in. Keeping the rounds themselves would stop any two routes from being merged.
import big { Nat }
import ./election { Candidate, TieRule }
import ./rules { Round, is_behind, narrowed, with_latest }

part proofs/precedence

pub type Precedence {
  pub readonly rule: TieRule,
  places: List<Size>,  // How many hopefuls are behind each hopeful. It's 0 for everyone else.
}

// Lots alone need no places.
pub spec fn Precedence.has_room_for(self, candidates: Int) -> Bool {
  @rule == :lot or @places.size == candidates
}

// In the terms of the rules, the places are a single round that does the work of them all.
pub spec fn Precedence.as_rounds(self) -> [Round] {
  opaque

  claim if @rule == :lot { result.size == 0 }

  if @rule == :lot { [] } else { [Round { held: @places }] }
}

// Before round 1, everyone is level.
pub fn Precedence.new(rule: TieRule, candidates: Size) -> Precedence {
  claim result.rule == rule and result.has_room_for(candidates)
  claim every one in 0..candidates {
    every other in 0..candidates { not is_behind(result.as_rounds(), one, other) }
  }

  Precedence { rule, places: if rule == :lot { [] } else { List.filled(candidates, Size(0)) } }
}

// Compares two hopefuls, given what each holds in a new round.
fn Precedence.falls_behind(self, held: [Nat], one: Candidate, other: Candidate) -> Bool {
  proved require held.size == @places.size, one < held.size, other < held.size
  claim never panics
  claim result == @comes_lower(held, one, other)

  by_votes = held[one].compare(held[other])
  if @places[one] == @places[other] or (@rule == :backward and by_votes != 0) {
    by_votes < 0
  } else {
    @places[one] < @places[other]
  }
}

pub spec fn Precedence.orders_as(self, rounds: [Round], hopefuls: [Candidate]) -> Bool {
  every one in hopefuls {
    every other in hopefuls {
      is_behind(@as_rounds(), one, other) == is_behind(rounds, one, other)
    }
  }
}

pub fn Precedence.with_round(self, hopefuls: [Candidate], held: [Nat]) -> Precedence {
  proved require @rule != :lot,
    @has_room_for(held.size),
    every each in hopefuls { each < held.size }
  claim result.rule == @rule and result.has_room_for(held.size)
  claim every latest: Round {
    if every each in hopefuls { latest.votes(each) == held[each].value() } {
      result.orders_as(with_latest(@as_rounds(), latest, @rule), hopefuls)
    }
  } by {
    places_follow_rounds(self, result, hopefuls, held, latest)
  }

  var places = List.filled(@places.size, Size(0))
  for at, one in hopefuls {
    invariant every done in hopefuls[..at] { places[done] == @place_among(hopefuls, held, done) }

    places[one] = hopefuls.count(other => @falls_behind(held, other, one))
  }

  Precedence { rule: @rule, places }
}

// Returns those of the tied candidates whom the earlier rounds don't spare.
pub fn Precedence.narrow(self, take tied: List<Candidate>) -> List<Candidate> {
  proved require @rule == :lot or every each in tied { each < @places.size }
  claim never panics
  claim result == narrowed(old tied, @as_rounds())

  if @rule == :lot { return tied }

  proof narrowed_by_place(self, tied)
  tied.filter(one => tied.all(other => @places[one] <= @places[other]))
}
