// Aligns one accident year's figures in two editions by calendar period.
import ./amounts { Amount }
import ./columns { Period }
import ./triangle { Figure, are_unbroken, end_by, follow_one_another }

part proofs/alignment

pub type Status =
  | unchanged
  | rewritten    // both editions cover these years, and disagree about what was paid
  | new          // paid after the earlier edition
  | unseparated  // a lump keeps rewritten history from being told from other payments
  | added        // history that only the later edition shows
  | dropped      // history that only the earlier edition shows

// What an edition says was paid in a stretch, and the running total after that.
pub data Sum { paid: Amount, total: Amount }

// The fewest calendar years that neither edition has lumped with others.
pub data Stretch { period: Period, status: Status, earlier: Sum?, later: Sum? }

pub spec fn paid_in(figures: [Figure]) -> Int { figures.sum(figure => figure.paid.value()) }

pub spec fn paid_after(figures: [Figure], year: Int) -> Int {
  paid_in(figures.filter(figure => figure.period.first > year))
}

pub spec fn paid_or_nothing(sum: Sum?) -> Int {
  if sum is some(known) { known.paid.value() } else { 0 }
}

pub spec fn earlier_paid(stretches: [Stretch]) -> Int {
  stretches.sum(each => paid_or_nothing(each.earlier))
}

pub spec fn later_paid(stretches: [Stretch]) -> Int {
  stretches.sum(each => paid_or_nothing(each.later))
}

pub spec fn new_paid(stretches: [Stretch]) -> Int {
  stretches.sum(each => if each.status == :new { paid_or_nothing(each.later) } else { 0 })
}

// Both editions' figures are for the same accident year, and the earlier has none after the cutoff.
pub spec fn are_comparable(earlier: [Figure], later: [Figure], cutoff: Int) -> Bool {
  are_unbroken(earlier, first_year(earlier, later))
    and are_unbroken(later, first_year(earlier, later))
    and end_by(earlier, cutoff)
}

// With no figures there are no stretches, so any year will do.
spec fn first_year(earlier: [Figure], later: [Figure]) -> Int {
  earlier.first()?.period.first else later.first()?.period.first else 0
}

// The stretches follow one another through all the years of both editions, and each is true.
pub spec fn is_aligned(
  stretches: [Stretch],
  earlier: [Figure],
  later: [Figure],
  cutoff: Int,
) -> Bool {
  start = first_year(earlier, later)
  are_consecutive(stretches, start)
    and end_by(earlier, year_after(stretches, start) - 1)
    and end_by(later, year_after(stretches, start) - 1)
    and every stretch in stretches { stretch.is_true_to(earlier, later, cutoff) }
}

spec fn are_consecutive(stretches: [Stretch], start: Int) -> Bool {
  every i, stretch in stretches {
    stretch.period.first == if i == 0 { start } else { stretches[i - 1].period.last + 1 }
  }
}

spec fn year_after(stretches: [Stretch], start: Int) -> Int {
  if stretches.last() is some(stretch) { stretch.period.last + 1 } else { start }
}

spec fn Stretch.is_true_to(self, earlier: [Figure], later: [Figure], cutoff: Int) -> Bool {
  opaque
  (was, now) = (within(earlier, @period), within(later, @period))
  splits_none(@period, earlier)
    and splits_none(@period, later)
    and is_shortest(@period, was, now)
    and @sums_up(was, now)
    and @has_true_status(was, now, cutoff)
}

pub spec fn within(figures: [Figure], period: Period) -> [Figure] {
  figures.filter(figure => period.contains(figure.period))
}

// Each of the period's years is in a figure that has no years outside it.
pub spec fn fill(figures: [Figure], period: Period) -> Bool {
  every year: Int {
    if period.has(year) {
      any figure in figures { figure.period.has(year) and period.contains(figure.period) }
    }
  }
}

spec fn splits_none(period: Period, figures: [Figure]) -> Bool {
  every figure in figures {
    period.contains(figure.period)
      or figure.period.last < period.first
      or figure.period.first > period.last
  }
}

// Years that both editions tell apart stay apart, so one change can't cancel another.
spec fn is_shortest(period: Period, was: [Figure], now: [Figure]) -> Bool {
  every a in was {
    every b in now {
      if a.period.last == b.period.last { a.period.last == period.last }
    }
  }
}

// `was` and `now` are each edition's figures for the stretch's years.
spec fn Stretch.sums_up(self, was: [Figure], now: [Figure]) -> Bool {
  is_sum_of(@earlier, was)
    and is_sum_of(@later, now)
    and lie_at_start_of(was, @period)
    and lie_at_start_of(now, @period)
    and (ends_in(was, @period.last) or ends_in(now, @period.last))
}

spec fn is_sum_of(sum: Sum?, figures: [Figure]) -> Bool {
  last = figures.last() else return sum is none
  sum is some(known) and known.paid.value() == paid_in(figures) and known.total == last.total
}

spec fn lie_at_start_of(figures: [Figure], period: Period) -> Bool {
  last = figures.last() else return true
  figures[0].period.first == period.first and last.period.last <= period.last
}

spec fn ends_in(figures: [Figure], year: Int) -> Bool {
  figures.last() is some(last) and last.period.last == year
}

// No two of these cases overlap, so they leave a stretch only one status.
spec fn Stretch.has_true_status(self, was: [Figure], now: [Figure], cutoff: Int) -> Bool {
  is_in_both = ends_in(was, @period.last) and ends_in(now, @period.last)
  match @status {
    :unchanged => is_in_both and paid_in(was) == paid_in(now)
    :rewritten => is_in_both and paid_in(was) != paid_in(now)
    :new => was.size == 0 and now.size == 1 and @period.first > cutoff
    :unseparated => now.last() is some(last)
      and if was.size > 0 { not is_in_both } else { last.period.first <= cutoff < @period.last }
    :added => was.size == 0 and now.size > 0 and @period.last <= cutoff
    :dropped => was.size > 0 and now.size == 0
  }
}

// `cutoff` is the earlier edition's latest calendar year.
pub fn align(earlier: [Figure], later: [Figure], cutoff: Int) -> List<Stretch> {
  proved require are_comparable(earlier, later, cutoff)
  claim is_aligned(result, earlier, later, cutoff)

  // Nothing that either edition reports is lost or counted twice.
  claim earlier_paid(result) == paid_in(earlier)
  claim later_paid(result) == paid_in(later)

  // The new payments are exactly those for the years after the cutoff.
  claim new_paid(result) == paid_after(later, cutoff)
  claim every stretch in result {
    if stretch.status == :new { stretch.earlier is none }
  }

  spec start = first_year(earlier, later)
  proof figures_are_in_order(later, start)

  split = later.find_where(figure => figure.period.first > cutoff) else later.size
  var stretches = align_history(earlier, later[..split], cutoff)
  prove every stretch in stretches { stretch.is_true_to(earlier, later, cutoff) } by {
    stretches_are_in_order(stretches, start)
    later_figures_are_ignored(stretch, earlier, later, split, cutoff)
  }

  for i in split..later.size {
    invariant are_consecutive(stretches, start)
    invariant end_by(earlier, year_after(stretches, start) - 1)
    invariant end_by(later[..i], year_after(stretches, start) - 1)
    invariant i == later.size or later[i].period.first == year_after(stretches, start)
    invariant every stretch in stretches { stretch.is_true_to(earlier, later, cutoff) }
    invariant earlier_paid(stretches) == paid_in(earlier)
    invariant later_paid(stretches) == paid_in(later[..i])
    invariant new_paid(stretches) == paid_after(later[..i], cutoff)

    figure = later[i]
    stretch = Stretch {
      period: figure.period,
      status: :new,
      earlier: none,
      later: Sum { paid: figure.paid, total: figure.total },
    }

    proof run_is_within(earlier, earlier.size, earlier.size, stretch.period)
    proof run_is_within(later, i, i + 1, stretch.period)
    stretches.push(stretch)
  }

  stretches
}

// A stretch ends wherever both editions have a figure that ends.
fn align_history(earlier: [Figure], later: [Figure], cutoff: Int) -> List<Stretch> {
  proved require are_comparable(earlier, later, cutoff)
  proved require every figure in later { figure.period.first <= cutoff }
  claim is_aligned(result, earlier, later, cutoff)
  claim if result.last() is some(last) {
    ends_in(earlier, last.period.last) or ends_in(later, last.period.last)
  }

  claim earlier_paid(result) == paid_in(earlier) and later_paid(result) == paid_in(later)
  claim new_paid(result) == 0

  spec start = first_year(earlier, later)
  proof figures_are_in_order(earlier, start)
  proof figures_are_in_order(later, start)

  var stretches = List<Stretch>(), earlier_done = 0, later_done = 0
  for i, figure in later {
    invariant 0 <= earlier_done <= earlier.size and 0 <= later_done <= i
    invariant earlier_paid(stretches) == paid_in(earlier[..earlier_done])
    invariant later_paid(stretches) == paid_in(later[..later_done])
    invariant new_paid(stretches) == 0
    invariant every stretch in stretches { stretch.is_true_to(earlier, later, cutoff) }
    invariant are_consecutive(stretches, start)
    invariant if stretches.last() is some(last) {
      earlier_done > 0
        and earlier[earlier_done - 1].period.last == last.period.last
        and later_done > 0
        and later[later_done - 1].period.last == last.period.last
    } else {
      earlier_done == 0 and later_done == 0
    }

    invariant every j in later_done..i {
      every k in earlier_done..earlier.size { earlier[k].period.last != later[j].period.last }
    }

    offset = earlier[earlier_done..].find_where(each => each.period.last == figure.period.last)
      else continue
    end = earlier_done + offset + 1
    stretch = stretch_of(earlier[earlier_done..end], later[later_done..i + 1], cutoff)
    proof run_is_within(earlier, earlier_done, end, stretch.period)
    proof run_is_within(later, later_done, i + 1, stretch.period)
    stretches.push(stretch)
    earlier_done = end
    later_done = i + 1
  }

  if earlier_done < earlier.size or later_done < later.size {
    stretch = stretch_of(earlier[earlier_done..], later[later_done..], cutoff)
    proof run_is_within(earlier, earlier_done, earlier.size, stretch.period)
    proof run_is_within(later, later_done, later.size, stretch.period)
    stretches.push(stretch)
  }

  stretches
}

// The two runs of figures start in the same year, unless one is empty.
fn stretch_of(earlier: [Figure], later: [Figure], cutoff: Int) -> Stretch {
  require not earlier.is_empty() or not later.is_empty()
  proved require earlier.size == 0
    or later.size == 0
    or earlier[0].period.first == later[0].period.first
  proved require every figure in later { figure.period.first <= cutoff }
  claim result.sums_up(earlier, later) and result.has_true_status(earlier, later, cutoff)
  claim result.status != :new

  (was, now) = (sum_of(earlier), sum_of(later))
  proof equal_sums_have_equal_values(was, now)
  (status, period): (Status, Period) = match (span_of(earlier), span_of(later)) {
    (some(before), some(after)) if before != after => {
      (:unseparated, Period { first: before.first, last: max(before.last, after.last) })
    }
    (some(both), some(_)) => (if was?.paid == now?.paid { :unchanged } else { :rewritten }, both)
    (some(before), none) => (:dropped, before)
    (none, some(after)) => (if after.last <= cutoff { :added } else { :unseparated }, after)
    (none, none) => panic("one edition has figures")
  }

  Stretch { period, status, earlier: was, later: now }
}

fn span_of(figures: [Figure]) -> Period? {
  Period { first: (try figures.first()).period.first, last: (try figures.last()).period.last }
}

fn sum_of(figures: [Figure]) -> Sum? {
  claim is_sum_of(result, figures)

  last = try figures.last()
  var paid = amounts.zero()
  for figure in figures { paid = paid.add(figure.paid) }

  Sum { paid, total: last.total }
}

// What was paid in just these years. Returns none if they cut a lump, or go beyond the figures.
pub fn paid_for(figures: [Figure], period: Period) -> Amount? {
  proved require follow_one_another(figures)
  claim (result is not none) == fill(figures, period)
  claim if result is some(paid) { paid.value() == paid_in(within(figures, period)) }
  claim every figure in figures {
    if figure.period == period { result is some(paid) and paid.value() == figure.paid.value() }
  }

  proof figures_are_in_order(figures, first_year(figures, []))
  prove period.has(period.first) and period.has(period.last)
  from = try figures.find_where(each => each.period.first == period.first)
  to = try figures.find_where(each => each.period.last == period.last)
  proof run_is_within(figures, from, to + 1, period)
  proof run_fills(figures, from, to, period)
  sum_of(figures[from..to + 1])?.paid
}

// If both editions have a figure for the same years, and the payments differ, that's reported as
// rewritten, with both payments.
pub proof fn rewritten_history_is_reported(
  stretches: [Stretch],
  earlier: [Figure],
  later: [Figure],
  cutoff: Int,
  was: Figure,
  now: Figure,
) {
  require are_comparable(earlier, later, cutoff), is_aligned(stretches, earlier, later, cutoff)
  require earlier.has(was), later.has(now), was.period == now.period
  require was.paid.value() != now.paid.value()

  claim any stretch in stretches {
    stretch.period == was.period
      and stretch.status == :rewritten
      and paid_or_nothing(stretch.earlier) == was.paid.value()
      and paid_or_nothing(stretch.later) == now.paid.value()
  }

  start = first_year(earlier, later)
  figures_are_in_order(earlier, start)
  figures_are_in_order(later, start)
  some_stretch_has(stretches, start, was.period.last)
  if stretches.find_where(each => each.period.has(was.period.last)) is some(at)
      and earlier.find(was) is some(i)
      and later.find(now) is some(j) {
    shared_years_are_one_stretch(stretches[at], earlier, i, later, j, cutoff)
    run_is_within(earlier, i, i + 1, was.period)
    run_is_within(later, j, j + 1, was.period)
  }
}

// Editions that lump no years together leave nothing unseparated.
pub proof fn only_lumps_are_unseparated(
  stretch: Stretch,
  earlier: [Figure],
  later: [Figure],
  cutoff: Int,
) {
  require are_comparable(earlier, later, cutoff), stretch.is_true_to(earlier, later, cutoff)
  require every figure in earlier + later { figure.period.first == figure.period.last }

  claim stretch.status != :unseparated

  figures_are_in_order(earlier, first_year(earlier, later))
  (was, now) = (within(earlier, stretch.period), within(later, stretch.period))
  prove every figure in now { figure.period.first == figure.period.last }
}
