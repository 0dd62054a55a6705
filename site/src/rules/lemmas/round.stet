// Why the claims in round.stet and specs/round.stet hold.
part of round

// Whatever is taken from a ranked list is all that `plan` claims. Each of the lemmas that this
// cites goes down the list a site at a time.
proof fn taking_makes_a_good_round(ranked: [Standing], evening: Evening, aim: Aim) {
  require has_overdue_first(ranked) and is_in_order(ranked) and is_ranked(ranked, aim)

  spec spare = evening - minutes_spent(ranked)
  spec stops = taken_from(ranked, spare)
  claim minutes_of(stops) <= max(evening, minutes_spent(ranked))
  claim every stop in stops { ranked.has(stop) and (stop.is_done or stop.is_wanted()) }
  claim if has_each_once(ranked) { has_each_once(stops) }
  claim every one in ranked {
    is_fair_to(one, stops, evening) and keeps_its_turn(one, stops, evening)
  }

  claim has_overdue_first(stops) and is_in_order(stops) and is_ranked(stops, aim)

  taking_fits(ranked, spare)
  taking_keeps_the_order(ranked, spare)
  taking_keeps_the_ranking(ranked, spare, aim)
  taking_is_fair(ranked, spare)
  taking_goes_by_turns(ranked, spare)
}

proof fn taking_fits(ranked: [Standing], spare: Int) {
  spec stops = taken_from(ranked, spare)
  claim minutes_of(stops) == minutes_spent(ranked) + minutes_to_go(stops)
  claim minutes_to_go(stops) <= max(0, spare)
  claim every stop in stops { ranked.has(stop) and (stop.is_done or stop.is_wanted()) }

  if not ranked.is_empty() { taking_fits(ranked[..ranked.size - 1], spare) }
}

proof fn taking_keeps_the_order(ranked: [Standing], spare: Int) {
  require has_overdue_first(ranked) and is_in_order(ranked)

  spec stops = taken_from(ranked, spare)
  claim has_overdue_first(stops) and is_in_order(stops)
  claim if has_each_once(ranked) { has_each_once(stops) }

  if not ranked.is_empty() {
    taking_keeps_the_order(ranked[..ranked.size - 1], spare)
    taking_fits(ranked[..ranked.size - 1], spare)
  }
}

proof fn taking_keeps_the_ranking(ranked: [Standing], spare: Int, aim: Aim) {
  require is_ranked(ranked, aim)
  claim is_ranked(taken_from(ranked, spare), aim)
  claim every stop in taken_from(ranked, spare) { holds(ranked, stop) }

  if not ranked.is_empty() {
    taking_keeps_the_ranking(ranked[..ranked.size - 1], spare, aim)
  }
}

proof fn taking_is_fair(ranked: [Standing], spare: Int) {
  require has_overdue_first(ranked)
  claim every one in ranked {
    is_fair_to(one, taken_from(ranked, spare), spare + minutes_spent(ranked))
  }

  if not ranked.is_empty() {
    taking_is_fair(ranked[..ranked.size - 1], spare)
    taking_fits(ranked[..ranked.size - 1], spare)
  }
}

proof fn taking_goes_by_turns(ranked: [Standing], spare: Int) {
  require is_in_order(ranked)
  claim every one in ranked {
    keeps_its_turn(one, taken_from(ranked, spare), spare + minutes_spent(ranked))
  }

  if not ranked.is_empty() {
    spec earlier = ranked[..ranked.size - 1]
    spec last = ranked[ranked.size - 1]
    spec ahead = taken_from(earlier, spare)
    taking_goes_by_turns(earlier, spare)
    taking_fits(earlier, spare)
    prove every stop in ahead { not belongs_before(last, stop) }
    prove minutes_ahead_of(last, ahead) == minutes_of(ahead)
  }
}

// The rest is why importance never sets a site back: the sites that it then ranks behind are the
// first few of those that it ranked behind before, and what the round takes from them is the same.
proof fn taking_only_adds(ranked: [Standing], end: Int, spare: Int) {
  require 0 <= end <= ranked.size

  spec first = taken_from(ranked[..end], spare)
  spec all = taken_from(ranked, spare)
  claim first.size <= all.size and identical(all[..first.size], first)
  claim minutes_to_go(first) <= minutes_to_go(all)

  if end < ranked.size { taking_only_adds(ranked[..ranked.size - 1], end, spare) }
}

// Each stop is some site that fitted after those ahead of it. This is that site's rank.
spec fn rank_of_stop(ranked: [Standing], position: Int, spare: Int) -> Int {
  claim if 0 <= position < taken_from(ranked, spare).size {
    0 <= result < ranked.size
      and identical(ranked[result], taken_from(ranked, spare)[position])
      and taken_from(ranked[..result], spare).size == position
      and is_taken(ranked[result], taken_from(ranked[..result], spare), spare)
  }

  if ranked.is_empty() { return 0 }
  ahead = ranked[..ranked.size - 1]
  if position < taken_from(ahead, spare).size {
    rank_of_stop(ahead, position, spare)
  } else {
    ahead.size
  }
}

proof fn an_earlier_rank_is_no_worse(
  before: [Standing],
  after: [Standing],
  was: Int,
  now: Int,
  spare: Int,
) {
  require 0 <= now <= was < before.size and now < after.size
  require identical(after[..now], before[..now])
  require identical(after[now], Standing { ..before[was], importance: after[now].importance })
  require is_taken(before[was], taken_from(before[..was], spare), spare)

  spec position = taken_from(after[..now], spare).size
  claim position <= taken_from(before[..was], spare).size
  claim taken_from(after, spare).get(position) == after[now]

  taking_only_adds(before[..was], now, spare)
}

// The whole order, in which the last tie goes by a site's place among `ids`.
spec fn precedes(one: Standing, other: Standing, ids: [Text], aim: Aim) -> Bool {
  (its, others) = (sort_key(one, aim), sort_key(other, aim))
  its < others or (its == others and (ids.find(one.id) else 0) < (ids.find(other.id) else 0))
}

spec fn is_strictly_ranked(ranked: [Standing], ids: [Text], aim: Aim) -> Bool {
  every later in 0..ranked.size {
    every earlier in 0..later { precedes(ranked[earlier], ranked[later], ids, aim) }
  }
}

spec fn holds(standings: [Standing], one: Standing) -> Bool {
  any i in 0..standings.size { identical(standings[i], one) }
}

proof fn ranking_is_strict(standings: [Standing], aim: Aim) {
  require has_each_once(standings)

  spec ids = standings.map(one => one.id)
  claim if rank(standings, aim) returns ranked { is_strictly_ranked(ranked, ids, aim) }

  if rank(standings, aim) returns ranked {
    prove every i in 0..standings.size { ids.find(standings[i].id) == i }
    prove every later in 0..ranked.size {
      every earlier in 0..later { precedes(ranked[earlier], ranked[later], ids, aim) }
    } by {
      tied_items_kept_order(
        ranked,
        standings,
        earlier,
        later,
        (a, b) => sort_key(a, aim) < sort_key(b, aim),
      )
    }
  }
}

// The site at `was` has been raised, and the first `end` sites of the new order are ahead of it.
proof fn rankings_start_alike(
  before: [Standing],
  after: [Standing],
  was: Int,
  end: Int,
  ids: [Text],
  aim: Aim,
) {
  require is_strictly_ranked(before, ids, aim) and is_strictly_ranked(after, ids, aim)
  require 0 <= was < before.size and 0 <= end <= after.size
  require every i in 0..before.size { i == was or holds(after, before[i]) }
  require every i in 0..end {
    holds(before, after[i]) and precedes(after[i], before[was], ids, aim)
  }

  claim end <= was and every i in 0..end { identical(after[i], before[i]) }

  if end > 0 { rankings_start_alike(before, after, was, end - 1, ids, aim) }
}

proof fn raising_brings_a_site_forward(one: Standing, raised: Standing, aim: Aim) {
  require identical(raised, Standing { ..one, importance: raised.importance })
  require raised.importance.weight > one.importance.weight
  claim sort_key(raised, aim) < sort_key(one, aim)
}

proof fn raising_spends_no_time(standings: [Standing], raised: [Standing], which: Int) {
  require has_one_raised(raised, standings, which)
  claim minutes_spent(raised) == minutes_spent(standings)
}

spec fn has_same_members(one: [Standing], other: [Standing]) -> Bool {
  (every i in 0..one.size { holds(other, one[i]) })
    and every i in 0..other.size { holds(one, other[i]) }
}

proof fn ranking_keeps_the_members(standings: [Standing], aim: Aim) {
  claim if rank(standings, aim) returns ranked {
    has_same_members(ranked, standings) and (if has_each_once(standings) { has_each_once(ranked) })
  }
}

spec fn index_in(ranked: [Standing], one: Standing) -> Int {
  claim if holds(ranked, one) { 0 <= result < ranked.size and identical(ranked[result], one) }

  ranked.find_where(other => identical(other, one)) else 0
}

proof fn a_raised_site_ranks_earlier(
  standings: [Standing],
  raised: [Standing],
  which: Int,
  before: [Standing],
  after: [Standing],
  was: Int,
  now: Int,
  ids: [Text],
  aim: Aim,
) {
  require has_one_raised(raised, standings, which)
    and has_each_once(before)
    and has_each_once(after)
  require has_same_members(before, standings) and has_same_members(after, raised)
  require is_strictly_ranked(before, ids, aim) and is_strictly_ranked(after, ids, aim)
  require 0 <= was < before.size and identical(before[was], standings[which])
  require 0 <= now < after.size and identical(after[now], raised[which])
  require sort_key(raised[which], aim) < sort_key(standings[which], aim)
  claim now <= was and identical(after[..now], before[..now])

  rankings_start_alike(before, after, was, now, ids, aim)
}

proof fn a_raised_stop_is_no_later(
  standings: [Standing],
  raised: [Standing],
  which: Int,
  position: Int,
  spare: Int,
  aim: Aim,
) {
  require has_each_once(standings) and has_one_raised(raised, standings, which)
  claim if rank(standings, aim) returns before
      and rank(raised, aim) returns after
      and taken_from(before, spare).get(position)?.id == standings[which].id {
    any now in 0..=position { taken_from(after, spare).get(now) == raised[which] }
  }

  if rank(standings, aim) returns before
      and rank(raised, aim) returns after
      and taken_from(before, spare).get(position)?.id == standings[which].id {
    spec ids = standings.map(one => one.id)
    prove identical(raised.map(one => one.id), ids) and has_each_once(raised)
    ranking_is_strict(standings, aim)

    // It has the sites that it was given.
    ranking_keeps_the_members(standings, aim)

    // The same holds of the new ranking.
    ranking_is_strict(raised, aim)

    // It has the same sites too, but for the one that's raised.
    ranking_keeps_the_members(raised, aim)
    raising_brings_a_site_forward(standings[which], raised[which], aim)
    spec was = rank_of_stop(before, position, spare)
    spec now = index_in(after, raised[which])
    a_raised_site_ranks_earlier(standings, raised, which, before, after, was, now, ids, aim)
    an_earlier_rank_is_no_worse(before, after, was, now, spare)
  }
}
