// What round.stet's claims mean, and what's proved of two rounds.
part of round

// Nobody is sent to a site that's gone or waiting for its retry, and spare time isn't padded out.
// Nor is he sent to one that's put off, unless it's past its maximum gap.
spec fn may_be_sent_to(one: Standing) -> Bool {
  one.status is not (:gone | :waiting | :unlikely)
    and (not one.is_put_off or one.status == :overdue)
}

spec fn has_each_once(stops: [Standing]) -> Bool {
  every later in 0..stops.size {
    every earlier in 0..later { stops[earlier].id != stops[later].id }
  }
}

// A visit that has been made stays in the round. A site that's wanted is only left out if there's
// no time for it, and an overdue one never loses its place to one that could have waited.
spec fn is_fair_to(one: Standing, stops: [Standing], minutes: Int) -> Bool {
  stops.has(one)
    or (not one.is_done
      and (if one.is_wanted() { minutes_of(stops) + one.minutes > minutes })
      and (if one.status == :overdue { minutes_committed(stops) + one.minutes > minutes }))
}

spec fn minutes_committed(stops: [Standing]) -> Int {
  stops.sum(stop => if stop.is_done or stop.status == :overdue { Int(stop.minutes) } else { 0 })
}

// No site loses its time to one that belongs after it, so the most overdue can't be passed over
// night after night.
spec fn keeps_its_turn(one: Standing, stops: [Standing], minutes: Int) -> Bool {
  not one.is_wanted() or stops.has(one) or minutes_ahead_of(one, stops) + one.minutes > minutes
}

spec fn minutes_ahead_of(one: Standing, stops: [Standing]) -> Int {
  stops.sum(stop => if stop.is_done or not belongs_before(one, stop) {
    Int(stop.minutes)
  } else {
    0
  })
}

spec fn has_overdue_first(stops: [Standing]) -> Bool {
  every later in 0..stops.size {
    every earlier in 0..later {
      if stops[later].status == :overdue { stops[earlier].status == :overdue }
    }
  }
}

// The most overdue is at the top, and retries come before the sites that are only promising.
spec fn is_in_order(stops: [Standing]) -> Bool {
  every later in 0..stops.size {
    every earlier in 0..later { not belongs_before(stops[later], stops[earlier]) }
  }
}

spec fn belongs_before(one: Standing, other: Standing) -> Bool {
  (one.status == :overdue
      and other.status == :overdue
      and one.gap - one.max_gap > other.gap - other.max_gap >= 0)
    or (one.status == :retry_due and other.status == :promising)
}

// The rest of the order goes by score × weight ÷ minutes, and a tie to the more important site.
spec fn is_ranked(stops: [Standing], aim: Aim) -> Bool {
  every later in 0..stops.size {
    every earlier in 0..later { not outranks(stops[later], stops[earlier], aim) }
  }
}

spec fn outranks(one: Standing, other: Standing, aim: Aim) -> Bool {
  (its, others) = (merit(one, aim), merit(other, aim))
  one.status == other.status
    and (its > others or (its == others and thirds(one.importance) > thirds(other.importance)))
}

// Scores are compared to nine decimal places.
spec fn merit(one: Standing, aim: Aim) -> Int {
  if one.status == :overdue { return max(0, one.gap - one.max_gap) }
  figure = if aim == :changes { one.chance } else { one.worth }
  (figure * 1.0e9).to_int_clamped(0, 1 << 56) * thirds(one.importance) / one.minutes
}

spec fn thirds(importance: Importance) -> Int {
  if importance == :favorite { 9 } else if importance == :ordinary { 3 } else { 1 }
}

// What a round takes from these sites in turn, with `spare` minutes for visits not yet made.
spec fn taken_from(ranked: [Standing], spare: Int) -> [Standing] {
  claim result.size <= ranked.size

  last = ranked.last() else return []
  ahead = taken_from(ranked[..ranked.size - 1], spare)
  if is_taken(last, ahead, spare) { ahead + [last] } else { ahead }
}

spec fn is_taken(one: Standing, ahead: [Standing], spare: Int) -> Bool {
  one.is_done or (one.is_wanted() and minutes_to_go(ahead) + one.minutes <= spare)
}

spec fn minutes_to_go(stops: [Standing]) -> Int {
  stops.sum(stop => if stop.is_done { 0 } else { Int(stop.minutes) })
}

// Making a site more important never drops it from the round, or moves it later.
pub proof fn importance_never_sets_a_site_back(
  standings: [Standing],
  raised: [Standing],
  which: Int,
  evening: Evening,
  aim: Aim,
) {
  require has_each_once(standings) and has_one_raised(raised, standings, which)
  claim if plan(standings, evening, aim) returns before
      and plan(raised, evening, aim) returns after {
    every position in 0..before.size {
      if before[position].id == standings[which].id {
        any now in 0..=position { after.get(now) == raised[which] }
      }
    }
  }

  if plan(standings, evening, aim) returns before and plan(raised, evening, aim) returns after {
    spec spare = evening - minutes_spent(standings)
    raising_spends_no_time(standings, raised, which)
    prove every position in 0..before.size {
      if before[position].id == standings[which].id {
        any now in 0..=position { after.get(now) == raised[which] }
      }
    } by {
      if before[position].id == standings[which].id {
        a_raised_stop_is_no_later(standings, raised, which, position, spare, aim)
      }
    }
  }
}

spec fn has_one_raised(raised: [Standing], standings: [Standing], which: Int) -> Bool {
  raised.size == standings.size
    and 0 <= which < standings.size
    and raised[which].importance.weight > standings[which].importance.weight
    and identical(raised[which], Standing {
      ..standings[which],
      importance: raised[which].importance,
    })
    and every i in 0..standings.size { i == which or identical(raised[i], standings[i]) }
}
