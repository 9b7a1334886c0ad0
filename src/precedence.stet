// All that a count has to remember of its rounds to break a tie: the order that they put the
// hopefuls in. Keeping the rounds themselves would stop any two routes from being merged.
import big { Nat }
import ./election { Candidate, TieRule }

pub type Precedence {
  pub readonly rule: TieRule,
  places: List<Size>,  // How many hopefuls are behind each hopeful. It's 0 for everyone else.
}

// Before round 1, everyone is level.
pub fn Precedence.new(rule: TieRule, candidates: Size) -> Precedence {
  Precedence { rule, places: if rule == :lot { [] } else { List.filled(candidates, Size(0)) } }
}

// Compares two hopefuls, given what each holds in a new round.
fn Precedence.falls_behind(self, held: [Nat], one: Candidate, other: Candidate) -> Bool {
  by_votes = held[one].compare(held[other])
  if @places[one] == @places[other] or (@rule == :backward and by_votes != 0) {
    by_votes < 0
  } else {
    @places[one] < @places[other]
  }
}

pub fn Precedence.with_round(self, hopefuls: [Candidate], held: [Nat]) -> Precedence {
  var places = List.filled(@places.size, Size(0))
  for one in hopefuls {
    places[one] = hopefuls.count(other => @falls_behind(held, other, one))
  }

  Precedence { rule: @rule, places }
}

// Returns those of the tied candidates whom the earlier rounds don't spare.
pub fn Precedence.narrow(self, take tied: List<Candidate>) -> List<Candidate> {
  if @rule == :lot { return tied }
  tied.filter(one => tied.all(other => @places[one] <= @places[other]))
}
