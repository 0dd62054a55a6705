// Which sites to visit this evening, and in what order.
import ./site { Aim, Evening, Importance }
import ./standing { Standing }

part lemmas/round

// The round has whatever has been visited today, and then as much of the rest as there's time for.
pub fn plan(standings: [Standing], evening: Evening, aim: Aim) -> List<Standing> {
  // The round fits the evening, unless the visits already made have overrun it by themselves.
  claim minutes_of(result) <= max(evening, minutes_spent(standings))

  // Overdue sites come first.
  claim has_overdue_first(result)

  // An overdue site never loses its place to one that could have waited.
  claim every one in standings {
    if one.status == :overdue {
      result.has(one) or minutes_committed(result) + one.minutes > evening
    }
  }

  // A site that's worth a visit, and isn't put off, is only left out if there's no time for it.
  claim every one in standings {
    if one.is_wanted() {
      result.has(one) or minutes_of(result) + one.minutes > evening
    }
  }

  // Nor does any site lose its time to one that belongs after it, so the most overdue can't be
  // passed over night after night.
  claim every one in standings {
    if one.is_wanted() {
      result.has(one) or minutes_ahead_of(one, result) + one.minutes > evening
    }
  }

  // Nobody is sent to a site that's gone, or that's waiting for its retry.
  claim every stop in result {
    standings.has(stop) and (stop.is_done or stop.status is not (:gone | :waiting))
  }

  // Nor to one that's put off, unless it's past its maximum gap.
  claim every stop in result {
    not stop.is_put_off or stop.is_done or stop.status == :overdue
  }

  // The spare time isn't padded out, and a retry or a promising site is never simply forgotten.
  claim every stop in result { stop.is_done or stop.status != :unlikely }
  claim every one in standings {
    if one.status is (:retry_due | :promising) and not one.is_put_off {
      result.has(one) or minutes_of(result) + one.minutes > evening
    }
  }

  // A visit that has been made stays in the round, and no site is listed twice.
  claim every one in standings { not one.is_done or result.has(one) }
  claim if has_each_once(standings) { has_each_once(result) }

  // The most overdue is at the top, and retries come before the sites that are only promising.
  claim is_in_order(result)

  // The rest of the order goes by score × weight ÷ minutes, and a tie to the more important site.
  claim is_ranked(result, aim)

  // It goes down that order, and takes each site that's wanted and still fits.
  claim identical(result, taken_from(rank(standings, aim), evening - minutes_spent(standings)))

  ranked = rank(standings, aim)
  proof taking_keeps_the_ranking(ranked, evening - minutes_spent(ranked), aim)
  fill(ranked, evening)
}

// Making a site more important never drops it from the round, or moves it later.
pub proof fn importance_never_sets_a_site_back(
  standings: [Standing],
  raised: [Standing],
  which: Int,
  evening: Evening,
  aim: Aim,
) {
  require has_each_once(standings) and has_one_raised(raised, standings, which)
  claim if plan(standings, evening, aim) returns before
      and plan(raised, evening, aim) returns after {
    every position in 0..before.size {
      if before[position].id == standings[which].id {
        any now in 0..=position { after.get(now) == raised[which] }
      }
    }
  }

  if plan(standings, evening, aim) returns before and plan(raised, evening, aim) returns after {
    spec spare = evening - minutes_spent(standings)
    raising_spends_no_time(standings, raised, which)
    prove every position in 0..before.size {
      if before[position].id == standings[which].id {
        any now in 0..=position { after.get(now) == raised[which] }
      }
    } by {
      if before[position].id == standings[which].id {
        a_raised_stop_is_no_later(standings, raised, which, position, spare, aim)
      }
    }
  }
}

spec fn has_one_raised(raised: [Standing], standings: [Standing], which: Int) -> Bool {
  raised.size == standings.size
    and 0 <= which < standings.size
    and raised[which].importance.weight > standings[which].importance.weight
    and identical(raised[which], Standing {
      ..standings[which],
      importance: raised[which].importance,
    })
    and every i in 0..standings.size { i == which or identical(raised[i], standings[i]) }
}

// A tie goes to the more important site, and then to the one that was given first.
fn rank(standings: [Standing], aim: Aim) -> List<Standing> {
  claim is_ranked(result, aim) and is_in_order(result)

  standings.sorted_by(one => sort_key(one, aim))
}

fn sort_key(one: Standing, aim: Aim) -> (Int, Int, Int) {
  (Int(one.status), -urgency(one, aim), -one.importance.weight)
}

// Among sites with the same status, an overdue one goes by the days that it's past its maximum gap,
// and any other by its weighted score for each minute that it takes.
fn urgency(one: Standing, aim: Aim) -> Int {
  claim result == merit(one, aim)

  if one.status is :overdue { return max(one.gap, one.max_gap) - one.max_gap }
  score(one, aim) * one.importance.weight / one.minutes
}

// It's in billionths. A visit is never worth more days than the site has gone unseen, so no date
// can take it to the upper bound.
fn score(one: Standing, aim: Aim) -> Int {
  figure = match aim {
    :freshness => one.worth
    :changes => one.chance
  }

  (figure * 1.0e9).to_int_clamped(0, 1 << 56)
}

// A site that's too long for the time that's left is passed over, since a shorter one may fit.
fn fill(ranked: [Standing], evening: Evening) -> List<Standing> {
  proved require has_overdue_first(ranked)
  claim minutes_of(result) <= max(evening, minutes_spent(ranked))
  claim has_overdue_first(result)
  claim if is_in_order(ranked) { is_in_order(result) }
  claim identical(result, taken_from(ranked, evening - minutes_spent(ranked)))
  claim if has_each_once(ranked) { has_each_once(result) }
  claim every one in ranked { is_fair_to(one, result, evening) }
  claim if is_in_order(ranked) {
    every one in ranked { keeps_its_turn(one, result, evening) }
  }

  claim every stop in result { ranked.has(stop) and (stop.is_done or stop.is_wanted()) }

  var stops = List<Standing>(), minutes_left = evening - minutes_spent(ranked)
  for at, one in ranked {
    invariant minutes_left == evening - minutes_of(stops) - minutes_spent(ranked[at..])
    invariant identical(stops, taken_from(ranked[..at], evening - minutes_spent(ranked)))
    invariant minutes_left == evening - minutes_spent(ranked) - minutes_to_go(stops)
    invariant minutes_left >= min(0, evening - minutes_spent(ranked))
    invariant every stop in stops {
      ranked[..at].has(stop) and (stop.is_done or stop.is_wanted())
    }

    invariant every passed in ranked[..at] {
      is_fair_to(passed, stops, evening - minutes_spent(ranked[at..]))
    }

    invariant if is_in_order(ranked) {
      every passed in ranked[..at] {
        keeps_its_turn(passed, stops, evening - minutes_spent(ranked[at..]))
      }
    }

    invariant if at < ranked.size and ranked[at].status == :overdue {
      (every stop in stops { stop.status == :overdue })
        and minutes_committed(stops) == minutes_of(stops)
    }

    if one.is_done {
      stops.push(one)
    } else if one.is_wanted() and one.minutes <= minutes_left {
      stops.push(one)
      minutes_left -= one.minutes
    }
  }

  stops
}

pub fn overdue_left_out(standings: [Standing], stops: [Standing]) -> List<Standing> {
  planned = Set.of(stops.map(stop => stop.id))
  standings.filter(one => one.status is :overdue and not planned.has(one.id))
}

pub fn minutes_of(stops: [Standing]) -> Int { stops.sum(stop => Int(stop.minutes)) }

pub fn minutes_spent(stops: [Standing]) -> Int {
  stops.sum(stop => if stop.is_done { Int(stop.minutes) } else { 0 })
}

spec fn minutes_committed(stops: [Standing]) -> Int {
  stops.sum(stop => if stop.is_done or stop.status == :overdue { Int(stop.minutes) } else { 0 })
}

spec fn minutes_ahead_of(one: Standing, stops: [Standing]) -> Int {
  stops.sum(stop => if stop.is_done or not belongs_before(one, stop) {
    Int(stop.minutes)
  } else {
    0
  })
}

spec fn keeps_its_turn(one: Standing, stops: [Standing], minutes: Int) -> Bool {
  not one.is_wanted() or stops.has(one) or minutes_ahead_of(one, stops) + one.minutes > minutes
}

spec fn has_overdue_first(stops: [Standing]) -> Bool {
  every later in 0..stops.size {
    every earlier in 0..later {
      if stops[later].status == :overdue { stops[earlier].status == :overdue }
    }
  }
}

spec fn is_in_order(stops: [Standing]) -> Bool {
  every later in 0..stops.size {
    every earlier in 0..later { not belongs_before(stops[later], stops[earlier]) }
  }
}

spec fn belongs_before(one: Standing, other: Standing) -> Bool {
  (one.status == :overdue
      and other.status == :overdue
      and one.gap - one.max_gap > other.gap - other.max_gap >= 0)
    or (one.status == :retry_due and other.status == :promising)
}

// What a round takes from these sites in turn, with `spare` minutes for visits not yet made.
spec fn taken_from(ranked: [Standing], spare: Int) -> [Standing] {
  last = ranked.last() else return []
  ahead = taken_from(ranked[..ranked.size - 1], spare)
  if is_taken(last, ahead, spare) { ahead + [last] } else { ahead }
}

spec fn is_taken(one: Standing, ahead: [Standing], spare: Int) -> Bool {
  one.is_done or (one.is_wanted() and minutes_to_go(ahead) + one.minutes <= spare)
}

spec fn minutes_to_go(stops: [Standing]) -> Int {
  stops.sum(stop => if stop.is_done { 0 } else { Int(stop.minutes) })
}

spec fn is_ranked(stops: [Standing], aim: Aim) -> Bool {
  every later in 0..stops.size {
    every earlier in 0..later { not outranks(stops[later], stops[earlier], aim) }
  }
}

spec fn outranks(one: Standing, other: Standing, aim: Aim) -> Bool {
  (its, others) = (merit(one, aim), merit(other, aim))
  one.status == other.status
    and (its > others or (its == others and thirds(one.importance) > thirds(other.importance)))
}

// Scores are compared to nine decimal places.
spec fn merit(one: Standing, aim: Aim) -> Int {
  if one.status == :overdue { return max(0, one.gap - one.max_gap) }
  figure = if aim == :changes { one.chance } else { one.worth }
  (figure * 1.0e9).to_int_clamped(0, 1 << 56) * thirds(one.importance) / one.minutes
}

spec fn thirds(importance: Importance) -> Int {
  if importance == :favorite { 9 } else if importance == :ordinary { 3 } else { 1 }
}

spec fn has_each_once(stops: [Standing]) -> Bool {
  every later in 0..stops.size {
    every earlier in 0..later { stops[earlier].id != stops[later].id }
  }
}

spec fn is_fair_to(one: Standing, stops: [Standing], minutes: Int) -> Bool {
  stops.has(one)
    or (not one.is_done
      and (if one.is_wanted() { minutes_of(stops) + one.minutes > minutes })
      and (if one.status == :overdue { minutes_committed(stops) + one.minutes > minutes }))
}
