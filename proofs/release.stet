// Why a release that takes the cheapest huge page each time breaks up the fewest.
//
// Call the pages that its latest break gave the `price`. It has taken all that needed no break, and
// each intact huge page with more than that, and none with less. So if each break is charged that
// price, no rival does better on any one huge page, and so none does in total.

part of hugepages

spec fn is_greedy(was: State, now: State, size: Int, price: Int) -> Bool {
  if rules.is_empty(was, size) or rules.is_broken(was, size) { return rules.free_in(now) == 0 }
  if now.released == was.released { return rules.free_in(was) <= price }
  rules.free_in(now) == 0 and rules.free_in(was) >= price
}

// What holds between the steps of a release. Until it breaks one, the price is a whole huge page.
spec fn Released.is_underway(self, was: [State], now: [State], size: Int, price: Int) -> Bool {
  opaque
  rules.is_a_release(was, now)
    and @is_true(was, now, size)
    and 1 <= price <= size
    and (every index in 0..was.size {
      was[index].is_sound(size)
        and (now[index].released == was[index].released or rules.free_in(now[index]) == 0)
    })
    and if @broken == 0 {
      price == size and every index in 0..was.size {
        rules.is_broken(was[index], size) or not rules.is_broken(now[index], size)
      }
    } else {
      every index in 0..was.size { is_greedy(was[index], now[index], size, price) }
    }
}

proof fn a_total_follows(
  end: Int,
  measure: Measure,
  was: [State],
  before: [State],
  after: [State],
  size: Int,
  index: Int,
) {
  require 0 <= index < was.size,
    0 <= end <= was.size,
    before.size == was.size,
    after.size == was.size
  require after == before.with_item_at(index, after[index])

  spec change = measure.between(was[index], after[index], size)
    - measure.between(was[index], before[index], size)
  claim rules.total_below(end, measure, was, after, size)
    == rules.total_below(end, measure, was, before, size) + if index < end { change } else { 0 }

  if end > 0 {
    a_total_follows(end - 1, measure, was, before, after, size, index)
  }
}

proof fn a_release_starts(states: [State], size: Int) {
  require size >= 1, every state in states { state.is_sound(size) }
  claim Released {}.is_underway(states, states, size, size)
}

spec fn price_after(chosen: State, size: Int, price: Int) -> Int {
  if rules.is_empty(chosen, size) or rules.is_broken(chosen, size) {
    price
  } else {
    rules.free_in(chosen)
  }
}

proof fn a_release_goes_on(
  was: [State],
  before: [State],
  after: [State],
  size: Int,
  price: Int,
  index: Int,
  earlier: Released,
  report: Released,
) {
  require earlier.is_underway(was, before, size, price)
  require 0 <= index < before.size, after.size == before.size

  spec chosen = before[index]

  require rules.is_empty_backed(chosen, size)
    or (rules.is_cheapest(before, size, index) and rules.none_is_empty_backed(before, size))
  require after == before.with_item_at(index, after[index]), rules.gave_all(chosen, after[index])
  require report.pages == earlier.pages + rules.free_in(chosen)
  require report.whole == earlier.whole + Int(rules.is_empty(chosen, size))
  require report.broken
    == earlier.broken + Int(not rules.is_empty(chosen, size) and chosen.released == 0)

  claim report.is_underway(was, after, size, price_after(chosen, size, price))

  // Only the chosen huge page adds to each total.
  a_total_follows(was.size, :pages_given, was, before, after, size, index)
  a_total_follows(was.size, :given_whole, was, before, after, size, index)
  a_total_follows(was.size, :broken_up, was, before, after, size, index)
}

proof fn no_rival_does_better(
  end: Int,
  was: [State],
  now: [State],
  rival: [State],
  size: Int,
  price: Int,
) {
  require 0 <= end <= was.size,
    price >= 0,
    rules.is_a_release(was, now),
    rules.is_a_release(was, rival)
  require every index in 0..was.size {
    was[index].is_sound(size) and is_greedy(was[index], now[index], size, price)
  }

  claim rules.total_below(end, :pages_given, was, rival, size)
      - price * rules.total_below(end, :broken_up, was, rival, size)
    <= rules.total_below(end, :pages_given, was, now, size)
      - price * rules.total_below(end, :broken_up, was, now, size)

  if end > 0 { no_rival_does_better(end - 1, was, now, rival, size, price) }
}

proof fn a_release_ends(
  was: [State],
  now: [State],
  size: Int,
  price: Int,
  report: Released,
  asked: Int,
  limit: Int,
) {
  require report.is_underway(was, now, size, price),
    report.broken == 0 or report.pages - price < asked
  claim rules.is_a_release(was, now) and report.is_true(was, now, size)
  claim report.broken > 0 or rules.breaks_none(was, now, size)
  claim rules.needs_breaking(was, size, min(asked, report.pages), report.broken)
  claim if rules.none_is_empty_backed(now, size) and every state in now {
    not rules.is_broken(state, size) or rules.free_in(state) == 0
  } {
    rules.needs_breaking(was, size, report.pages + 1, report.broken + 1)
  }

  claim if every state in now { rules.free_in(state) == 0 } {
    rules.needs_breaking(was, size, report.pages + 1, limit + 1)
  }

  prove every rival: List<State> {
    if rules.is_a_release(was, rival)
        and every index in 0..was.size { is_greedy(was[index], now[index], size, price) } {
      (given, broken) =
        (rules.total(:pages_given, was, rival, size), rules.total(:broken_up, was, rival, size))
      (broken > report.broken or given <= report.pages)
        and (broken >= report.broken or given <= report.pages - price)
    }
  } by {
    no_rival_does_better(was.size, was, now, rival, size, price)

    // So each break that the rival saves costs it at least `price` pages.
    scaling_keeps_order(rules.total(:broken_up, was, rival, size), report.broken, price)
  }
}
