// Why a count need only keep the order that its rounds put the hopefuls in.
part of rules

// Going through the rounds leaves just those who have nobody behind them.
proof fn narrowing_keeps_hindmost(tied: [Int], rounds: [Round]) {
  decreases rounds.size
  claim narrowed(tied, rounds) == tied.filter(one => is_hindmost(rounds, tied, one))

  if rounds.size > 0 {
    first = rounds[0]
    rest = rounds[1..]
    fewest = first.fewest(tied)
    narrowing_keeps_hindmost(fewest, rest)

    filter_twice(
      tied,
      one => first.is_fewest(tied, one),
      one => is_hindmost(rest, fewest, one),
      one => is_hindmost(rounds, tied, one),
    )
  }
}

spec fn is_hindmost(rounds: [Round], tied: [Int], one: Int) -> Bool {
  every other in tied { not is_behind(rounds, other, one) }
}

proof fn filter_twice(
  xs: [Int],
  first: fn(Int) -> Bool,
  second: fn(Int) -> Bool,
  both: fn(Int) -> Bool,
) {
  require every x in xs { both(x) == (first(x) and second(x)) }
  claim xs.filter(first).filter(second) == xs.filter(both)
}

proof fn someone_has_fewest(round: Round, tied: [Int]) {
  require tied.size > 0
  decreases tied.size
  claim any one in tied { round.is_fewest(tied, one) }

  if tied.size > 1 { someone_has_fewest(round, tied[1..]) }
}

pub proof fn someone_stays_in_the_tie(tied: [Int], rounds: [Round]) {
  require tied.size > 0
  decreases rounds.size
  claim narrowed(tied, rounds).size > 0

  if rounds.size > 0 {
    someone_has_fewest(rounds[0], tied)
    someone_stays_in_the_tie(rounds[0].fewest(tied), rounds[1..])
  }
}

proof fn narrowed_alike(tied: [Int], a: [Round], b: [Round], standings: [Standing]) {
  require order_alike(a, b, standings), every each in tied { standings.get(each) == :hopeful }
  claim narrowed(tied, a) == narrowed(tied, b)

  narrowing_keeps_hindmost(tied, a)
  filter_same(tied, one => is_hindmost(a, tied, one), one => is_hindmost(b, tied, one))
}

proof fn behind_alike_after_round(a: Position, b: Position, one: Int, other: Int) {
  require a.is_like(b), a.is_hopeful(one), a.is_hopeful(other)
  claim is_behind(a.begin_round().rounds, one, other)
    == is_behind(b.begin_round().rounds, one, other)

  like_votes(a, b, one)
  like_votes(a, b, other)
  same_order(a.votes(one), a.votes(other), a.scale, b.votes(one), b.votes(other), b.scale)
  same_order(a.votes(other), a.votes(one), a.scale, b.votes(other), b.votes(one), b.scale)
  unfold order_alike(a.rounds, b.rounds, a.standings)
  prove is_behind(a.rounds, one, other) == is_behind(b.rounds, one, other)
  prove is_behind(a.rounds, other, one) == is_behind(b.rounds, other, one)
  behind_with_latest(a.rounds, a.this_round(), a.tie_rule, one, other)
  behind_with_latest(b.rounds, b.this_round(), b.tie_rule, one, other)
}

// The order after a round depends only on that round and the order before it.
proof fn behind_with_latest(
  rounds: [Round],
  latest: Round,
  tie_rule: TieRule,
  one: Int,
  other: Int,
) {
  spec was_behind = is_behind(rounds, one, other)
  spec has_fewer = latest.votes(one) < latest.votes(other)
  claim is_behind(with_latest(rounds, latest, tie_rule), one, other) == match tie_rule {
    :lot => was_behind
    :backward => has_fewer or (latest.votes(one) == latest.votes(other) and was_behind)
    :forward => was_behind or (not is_behind(rounds, other, one) and has_fewer)
  }
}

proof fn like_rounds(a: Position, b: Position) {
  require a.is_like(b)
  claim a.begin_round().is_like(b.begin_round())

  prove every one in 0..a.standings.size {
    every other in 0..a.standings.size {
      if a.standings[one] == :hopeful and a.standings[other] == :hopeful {
        is_behind(a.begin_round().rounds, one, other)
          == is_behind(b.begin_round().rounds, one, other)
      }
    }
  } by {
    behind_alike_after_round(a, b, one, other)
  }
}

// A round changes no order if the hopefuls have the same votes in the next.
proof fn repeated_round(
  rounds: [Round],
  first: Round,
  again: Round,
  tie_rule: TieRule,
  standings: [Standing],
) {
  require every each in 0..standings.size {
    standings[each] != :hopeful or first.votes(each) == again.votes(each)
  }

  spec with_both = with_latest(with_latest(rounds, first, tie_rule), again, tie_rule)
  spec with_one = with_latest(rounds, again, tie_rule)
  claim order_alike(with_both, with_one, standings)

  prove every one in 0..standings.size {
    every other in 0..standings.size {
      if standings[one] == :hopeful and standings[other] == :hopeful {
        is_behind(with_both, one, other) == is_behind(with_one, one, other)
      }
    }
  } by {
    behind_with_latest(with_latest(rounds, first, tie_rule), again, tie_rule, one, other)
    behind_with_latest(rounds, first, tie_rule, one, other)
    behind_with_latest(rounds, first, tie_rule, other, one)
    behind_with_latest(rounds, again, tie_rule, one, other)
  }
}

proof fn fewer_to_order(
  a: [Round],
  b: [Round],
  standings: [Standing],
  decided: Int,
  standing: Standing,
) {
  require order_alike(a, b, standings), standings.get(decided) == :hopeful
  claim order_alike(a, b, standings.with_item_at(decided, standing))
}

pub proof fn round_begins_alike(after: Position, before: Position, model: Position) {
  require after.is_like(before.begin_round()), before.is_like(model)
  claim after.is_like(model.begin_round())

  like_rounds(before, model)
}
