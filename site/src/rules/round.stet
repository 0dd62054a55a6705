// Which sites to visit this evening, and in what order.
import ./site { Aim, Evening, Importance }
import ./standing { Standing }

part specs/round, lemmas/round

// The round has whatever has been visited today, and then as much of the rest as there's time for.
pub fn plan(standings: [Standing], evening: Evening, aim: Aim) -> List<Standing> {
  // It fits the evening, unless the visits already made have overrun it by themselves.
  claim minutes_of(result) <= max(evening, minutes_spent(standings))

  // The keeper is only sent to a site that needs a visit, and to none twice.
  claim every stop in result {
    standings.has(stop) and (stop.is_done or may_be_sent_to(stop))
  }

  claim if has_each_once(standings) { has_each_once(result) }

  // Such a site is only left out for lack of time, and never for one that belongs after it.
  claim every one in standings {
    is_fair_to(one, result, evening) and keeps_its_turn(one, result, evening)
  }

  // Overdue sites come first, then retries, and then promising sites, each with the best on top.
  claim has_overdue_first(result) and is_in_order(result) and is_ranked(result, aim)

  // It goes down that order, and takes each site that's wanted and still fits.
  claim identical(result, taken_from(rank(standings, aim), evening - minutes_spent(standings)))

  ranked = rank(standings, aim)
  proof taking_makes_a_good_round(ranked, evening, aim)
  fill(ranked, evening)
}

// A tie goes to the more important site, and then to the one that was given first.
fn rank(standings: [Standing], aim: Aim) -> List<Standing> {
  claim is_ranked(result, aim) and is_in_order(result)

  standings.sorted_by(one => sort_key(one, aim))
}

fn sort_key(one: Standing, aim: Aim) -> (Int, Int, Int) {
  (Int(one.status), -urgency(one, aim), -one.importance.weight)
}

// Among sites with the same status, an overdue one goes by the days that it's past its maximum gap,
// and any other by its weighted score for each minute that it takes.
fn urgency(one: Standing, aim: Aim) -> Int {
  claim result == merit(one, aim)

  if one.status is :overdue { return max(one.gap, one.max_gap) - one.max_gap }
  score(one, aim) * one.importance.weight / one.minutes
}

// It's in billionths. A visit is never worth more days than the site has gone unseen, so no date
// can take it to the upper bound.
fn score(one: Standing, aim: Aim) -> Int {
  figure = match aim {
    :freshness => one.worth
    :changes => one.chance
  }

  (figure * 1.0e9).to_int_clamped(0, 1 << 56)
}

// A site that's too long for the time that's left is passed over, since a shorter one may fit.
fn fill(ranked: [Standing], evening: Evening) -> List<Standing> {
  spec spare = evening - minutes_spent(ranked)
  claim identical(result, taken_from(ranked, spare))

  var stops = List<Standing>(), minutes_left = evening - minutes_spent(ranked)
  for at, one in ranked {
    // So far it has taken just what the spec function takes.
    invariant identical(stops, taken_from(ranked[..at], spare))
    invariant minutes_left == spare - minutes_to_go(stops)

    if one.is_done {
      stops.push(one)
    } else if one.is_wanted() and one.minutes <= minutes_left {
      stops.push(one)
      minutes_left -= one.minutes
    }
  }

  stops
}

pub fn overdue_left_out(standings: [Standing], stops: [Standing]) -> List<Standing> {
  planned = Set.of(stops.map(stop => stop.id))
  standings.filter(one => one.status is :overdue and not planned.has(one.id))
}

pub fn minutes_of(stops: [Standing]) -> Int { stops.sum(stop => Int(stop.minutes)) }

pub fn minutes_spent(stops: [Standing]) -> Int {
  stops.sum(stop => if stop.is_done { Int(stop.minutes) } else { 0 })
}
