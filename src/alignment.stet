// Aligns one row's figures in two editions by calendar period.
import ./amounts { Amount }
import ./columns { Period }
import ./tolerance { Tolerance }
import ./triangle { Figure, end_by, follow_one_another, totals_match_payments }

part proofs/alignment

pub type Status =
  | unchanged
  | rewritten    // both editions cover these years, and disagree about what was paid
  | rounding     // they disagree by no more than the tolerance
  | new          // paid after the earlier edition
  | unseparated  // a lump or a partial sum keeps rewritten history from being told from the rest
  | added        // history that only the later edition shows
  | dropped      // history that only the earlier edition shows

// What an edition says was paid in a stretch, and the running total after that.
pub data Sum { paid: Amount, total: Amount }

// The fewest calendar years that neither edition has lumped with others.
pub data Stretch { period: Period, status: Status, earlier: Sum?, later: Sum? }

pub spec fn paid_in(figures: [Figure]) -> Int { figures.sum(figure => figure.paid.value()) }

pub spec fn paid_after(figures: [Figure], year: Int) -> Int {
  paid_in(figures.filter(figure => figure.period.first > year))
}

pub spec fn paid_by(figures: [Figure], year: Int) -> Int {
  paid_in(figures.filter(figure => figure.period.last <= year))
}

pub spec fn lump_with_next(figures: [Figure], year: Int) -> Bool {
  any figure in figures { figure.period.first <= year < figure.period.last }
}

pub spec fn paid_or_nothing(sum: Sum?) -> Int {
  if sum is some(known) { known.paid.value() } else { 0 }
}

pub spec fn earlier_paid(stretches: [Stretch]) -> Int {
  stretches.sum(each => paid_or_nothing(each.earlier))
}

pub spec fn later_paid(stretches: [Stretch]) -> Int {
  stretches.sum(each => paid_or_nothing(each.later))
}

pub spec fn new_paid(stretches: [Stretch]) -> Int {
  stretches.sum(each => if each.status == :new { paid_or_nothing(each.later) } else { 0 })
}

// Both editions' figures are for the same row, and the earlier has none after the cutoff. Only a
// Prior row's figures start in different years: the later ones start later after a restart, and
// sooner if the earlier edition has no such old accident years.
pub spec fn are_comparable(earlier: [Figure], later: [Figure], cutoff: Int) -> Bool {
  follow_one_another(earlier) and follow_one_another(later) and end_by(earlier, cutoff)
}

// The stretches follow one another through all the years of both editions, and each is true.
pub spec fn is_aligned(
  stretches: [Stretch],
  earlier: [Figure],
  later: [Figure],
  cutoff: Int,
  tolerance: Tolerance,
) -> Bool {
  are_in_order(stretches)
    and cover(stretches, earlier)
    and cover(stretches, later)
    and every stretch in stretches { stretch.is_true_to(earlier, later, cutoff, tolerance) }
}

spec fn are_in_order(stretches: [Stretch]) -> Bool {
  every j in 0..stretches.size {
    every i in 0..j { stretches[i].period.last < stretches[j].period.first }
  }
}

spec fn cover(stretches: [Stretch], figures: [Figure]) -> Bool {
  every figure in figures {
    any stretch in stretches { stretch.period.contains(figure.period) }
  }
}

// The figures all come after the stretches.
spec fn precede(stretches: [Stretch], figures: [Figure]) -> Bool {
  every stretch in stretches {
    every figure in figures { stretch.period.last < figure.period.first }
  }
}

spec fn Stretch.is_true_to(
  self,
  earlier: [Figure],
  later: [Figure],
  cutoff: Int,
  tolerance: Tolerance,
) -> Bool {
  opaque
  (was, now) = (within(earlier, @period), within(later, @period))
  splits_none(@period, earlier)
    and splits_none(@period, later)
    and is_shortest(@period, was, now)
    and @sums_up(was, now)
    and @has_true_status(was, now, cutoff, tolerance)
}

pub spec fn within(figures: [Figure], period: Period) -> [Figure] {
  figures.filter(figure => period.contains(figure.period))
}

// The figures reach the period's end, and none has years both in it and outside it.
pub spec fn tell_apart(figures: [Figure], period: Period) -> Bool {
  splits_none(period, figures) and any figure in figures { figure.period.has(period.last) }
}

spec fn splits_none(period: Period, figures: [Figure]) -> Bool {
  every figure in figures {
    period.contains(figure.period)
      or figure.period.last < period.first
      or figure.period.first > period.last
  }
}

// Years that both editions tell apart stay apart, so one change can't cancel another.
spec fn is_shortest(period: Period, was: [Figure], now: [Figure]) -> Bool {
  start_together(was, now) and every a in was {
    every b in now {
      if a.period.last == b.period.last { a.period.last == period.last }
    }
  }
}

// Neither run has a figure that's over before the other run starts.
spec fn start_together(was: [Figure], now: [Figure]) -> Bool {
  was.size == 0
    or now.size == 0
    or (was[0].period.first <= now[0].period.last and now[0].period.first <= was[0].period.last)
}

// `was` and `now` are each edition's figures for the stretch's years.
spec fn Stretch.sums_up(self, was: [Figure], now: [Figure]) -> Bool {
  is_sum_of(@earlier, was)
    and is_sum_of(@later, now)
    and lie_in(was, @period)
    and lie_in(now, @period)
    and (starts_in(was, @period.first) or starts_in(now, @period.first))
    and (ends_in(was, @period.last) or ends_in(now, @period.last))
}

spec fn is_sum_of(sum: Sum?, figures: [Figure]) -> Bool {
  last = figures.last() else return sum is none
  sum is some(known) and known.paid.value() == paid_in(figures) and known.total == last.total
}

spec fn lie_in(figures: [Figure], period: Period) -> Bool {
  last = figures.last() else return true
  figures[0].period.first >= period.first and last.period.last <= period.last
}

spec fn starts_in(figures: [Figure], year: Int) -> Bool {
  figures.first() is some(first) and first.period.first == year
}

spec fn ends_in(figures: [Figure], year: Int) -> Bool {
  figures.last() is some(last) and last.period.last == year
}

// No two of these cases overlap, so they leave a stretch only one status.
spec fn Stretch.has_true_status(
  self,
  was: [Figure],
  now: [Figure],
  cutoff: Int,
  tolerance: Tolerance,
) -> Bool {
  is_in_both =
    ends_in(was, @period.last) and ends_in(now, @period.last) and starts_in(now, @period.first)
  is_partial = was.last() is some(last) and last.is_partial
  differs = is_in_both and paid_in(was) != paid_in(now) and not is_partial
  match @status {
    :unchanged => is_in_both and paid_in(was) == paid_in(now)
    :rewritten => differs and not tolerance.allows(paid_in(now) - paid_in(was))
    :rounding => differs and tolerance.allows(paid_in(now) - paid_in(was))
    :new => was.size == 0 and now.size == 1 and @period.first > cutoff
    :unseparated => now.last() is some(last)
      and if was.size > 0 {
        not is_in_both or (is_partial and paid_in(was) != paid_in(now))
      } else {
        last.period.first <= cutoff < @period.last
      }
    :added => was.size == 0 and now.size > 0 and @period.last <= cutoff
    :dropped => was.size > 0 and now.size == 0
  }
}

// `cutoff` is the earlier edition's latest calendar year.
pub fn align(
  earlier: [Figure],
  later: [Figure],
  cutoff: Int,
  tolerance: Tolerance,
) -> List<Stretch> {
  proved require are_comparable(earlier, later, cutoff)
  claim is_aligned(result, earlier, later, cutoff, tolerance)

  // Nothing that either edition reports is lost or counted twice.
  claim earlier_paid(result) == paid_in(earlier)
  claim later_paid(result) == paid_in(later)

  // The new payments are exactly those for the years after the cutoff.
  claim new_paid(result) == paid_after(later, cutoff)
  claim every stretch in result {
    if stretch.status == :new { stretch.earlier is none }
  }

  proof figures_are_in_order(later)

  split = later.find_where(figure => figure.period.first > cutoff) else later.size
  var stretches = align_history(earlier, later[..split], cutoff, tolerance)
  prove every stretch in stretches { stretch.is_true_to(earlier, later, cutoff, tolerance) } by {
    later_figures_are_ignored(stretch, earlier, later, split, cutoff, tolerance)
  }

  for i in split..later.size {
    invariant are_in_order(stretches) and precede(stretches, later[i..])
    invariant cover(stretches, earlier) and cover(stretches, later[..i])
    invariant every stretch in stretches { stretch.is_true_to(earlier, later, cutoff, tolerance) }
    invariant earlier_paid(stretches) == paid_in(earlier)
    invariant later_paid(stretches) == paid_in(later[..i])
    invariant new_paid(stretches) == paid_after(later[..i], cutoff)

    figure = later[i]
    stretch = Stretch {
      period: figure.period,
      status: :new,
      earlier: none,
      later: Sum { paid: figure.paid, total: figure.total },
    }

    proof run_is_within(earlier, earlier.size, earlier.size, stretch.period)
    proof run_is_within(later, i, i + 1, stretch.period)
    stretches.push(stretch)
  }

  stretches
}

// A stretch ends wherever both editions have a figure that ends.
fn align_history(
  earlier: [Figure],
  later: [Figure],
  cutoff: Int,
  tolerance: Tolerance,
) -> List<Stretch> {
  proved require are_comparable(earlier, later, cutoff)
  proved require every figure in later { figure.period.first <= cutoff }
  claim is_aligned(result, earlier, later, cutoff, tolerance)
  claim every stretch in result {
    stretch.period.last <= cutoff
      or (later.last() is some(last) and stretch.period.last <= last.period.last)
  }

  claim earlier_paid(result) == paid_in(earlier) and later_paid(result) == paid_in(later)
  claim new_paid(result) == 0

  proof figures_are_in_order(earlier)
  proof figures_are_in_order(later)

  // What one edition shows before the other starts is a stretch by itself.
  (dropped, added) = (count_before(earlier, later), count_before(later, earlier))
  var stretches = List<Stretch>(), earlier_done = dropped, later_done = added
  if dropped > 0 or added > 0 {
    stretch = stretch_of(earlier[..dropped], later[..added], cutoff, tolerance)
    proof run_is_within(earlier, 0, dropped, stretch.period)
    proof run_is_within(later, 0, added, stretch.period)
    stretches.push(stretch)
  }

  for i in added..later.size {
    invariant 0 <= earlier_done <= earlier.size and 0 <= later_done <= i
    invariant earlier_paid(stretches) == paid_in(earlier[..earlier_done])
    invariant later_paid(stretches) == paid_in(later[..later_done])
    invariant new_paid(stretches) == 0
    invariant every stretch in stretches { stretch.is_true_to(earlier, later, cutoff, tolerance) }
    invariant are_in_order(stretches)
    invariant cover(stretches, earlier[..earlier_done]) and cover(stretches, later[..later_done])
    invariant precede(stretches, earlier[earlier_done..])
      and precede(stretches, later[later_done..])
    invariant start_together(earlier[earlier_done..], later[later_done..])
    invariant every j in later_done..i {
      every k in earlier_done..earlier.size { earlier[k].period.last != later[j].period.last }
    }

    offset = earlier[earlier_done..].find_where(each => each.period.last == later[i].period.last)
      else continue
    end = earlier_done + offset + 1
    stretch = stretch_of(earlier[earlier_done..end], later[later_done..i + 1], cutoff, tolerance)
    proof run_is_within(earlier, earlier_done, end, stretch.period)
    proof run_is_within(later, later_done, i + 1, stretch.period)
    stretches.push(stretch)
    earlier_done = end
    later_done = i + 1
  }

  if earlier_done < earlier.size or later_done < later.size {
    stretch = stretch_of(earlier[earlier_done..], later[later_done..], cutoff, tolerance)
    proof run_is_within(earlier, earlier_done, earlier.size, stretch.period)
    proof run_is_within(later, later_done, later.size, stretch.period)

    // These two only make the proof of the sums quick and steady.
    proof sum_join(earlier[..earlier_done], earlier[earlier_done..], each => each.paid.value())
    proof sum_join(later[..later_done], later[later_done..], each => each.paid.value())
    stretches.push(stretch)
  }

  stretches
}

// How many of the figures end before the others start. It's 0 if there are no others.
fn count_before(figures: [Figure], others: [Figure]) -> Int {
  other = others.first() else return 0
  figures.find_where(each => each.period.last >= other.period.first) else figures.size
}

fn stretch_of(earlier: [Figure], later: [Figure], cutoff: Int, tolerance: Tolerance) -> Stretch {
  require not earlier.is_empty() or not later.is_empty()
  proved require every figure in later { figure.period.first <= cutoff }
  claim result.sums_up(earlier, later) and result.has_true_status(earlier, later, cutoff, tolerance)
  claim result.status != :new

  (was, now) = (sum_of(earlier), sum_of(later))
  proof equal_sums_have_equal_values(was, now)
  (status, period): (Status, Period) = match (span_of(earlier), span_of(later)) {
    (some(before), some(after)) if before.last != after.last or before.first < after.first => {
      (
        :unseparated,
        Period { first: min(before.first, after.first), last: max(before.last, after.last) },
      )
    }
    (some(_), some(both)) if was?.paid == now?.paid => (:unchanged, both)
    (some(_), some(both)) if earlier[earlier.size - 1].is_partial => (:unseparated, both)
    (some(_), some(both))
      if was is some(a) and now is some(b) and tolerance.covers(a.paid, b.paid) => (:rounding, both)
    (some(_), some(both)) => (:rewritten, both)
    (some(before), none) => (:dropped, before)
    (none, some(after)) => (if after.last <= cutoff { :added } else { :unseparated }, after)
    (none, none) => panic("one edition has figures")
  }

  Stretch { period, status, earlier: was, later: now }
}

fn span_of(figures: [Figure]) -> Period? {
  Period { first: (try figures.first()).period.first, last: (try figures.last()).period.last }
}

fn sum_of(figures: [Figure]) -> Sum? {
  claim is_sum_of(result, figures)

  last = try figures.last()
  var paid = amounts.zero()
  for figure in figures { paid = paid.add(figure.paid) }

  Sum { paid, total: last.total }
}

// What was paid in just these years. Returns none if they cut a lump, or end where no figure
// does. Nothing was paid before the figures start.
pub fn paid_for(figures: [Figure], period: Period) -> Amount? {
  proved require follow_one_another(figures), totals_match_payments(figures)
  claim (result is not none) == tell_apart(figures, period)
  claim if result is some(paid) { paid.value() == paid_in(within(figures, period)) }
  claim every figure in figures {
    if figure.period == period { result is some(paid) and paid.value() == figure.paid.value() }
  }

  claim every figure in figures {
    if figure.period.last == period.last and period.first <= figures[0].period.first {
      result is some(paid) and paid.value() == figure.total.value()
    }
  }

  proof figures_are_in_order(figures)
  from = try figures.find_where(each => each.period.last >= period.first)
  to = try figures.find_where(each => each.period.last == period.last)
  if figures[from].period.first < period.first { return none }

  proof run_is_within(figures, from, to + 1, period)
  proof sum_join(figures[..from], figures[from..to + 1], figure => figure.paid.value())
  total = total_of(figures, to + 1)
  if from == 0 { total } else { total.sub(total_of(figures, from)) }
}

// All that was paid up to the end of a year. Returns none if a lump has that year and the next.
pub fn total_by(figures: [Figure], year: Int) -> Amount? {
  proved require follow_one_another(figures), totals_match_payments(figures)
  claim (result is none) == lump_with_next(figures, year)
  claim if result is some(total) { total.value() == paid_by(figures, year) }

  count = figures.partition_point(figure => figure.period.last <= year)
  if figures.get(count) is some(next) and next.period.first <= year { return none }

  proof filter_all(figures[..count], figure => figure.period.last <= year)
  proof filter_none(figures[count..], figure => figure.period.last <= year)
  total_of(figures, count)
}

// The running total after the first `count` figures.
pub fn total_of(figures: [Figure], count: Int) -> Amount {
  require 0 <= count <= figures.size
  proved require totals_match_payments(figures)
  claim result.value() == paid_in(figures[..count])
  claim result.value() == if count == 0 { 0 } else { figures[count - 1].total.value() }

  proof totals_are_sums(figures, count)
  if count == 0 { amounts.zero() } else { figures[count - 1].total }
}

// If both editions have a figure for the same years, and the payments differ, that's reported as
// rewritten, or within the tolerance as rounding, with both payments.
pub proof fn rewritten_history_is_reported(
  stretches: [Stretch],
  earlier: [Figure],
  later: [Figure],
  cutoff: Int,
  tolerance: Tolerance,
  was: Figure,
  now: Figure,
) {
  require are_comparable(earlier, later, cutoff),
    is_aligned(stretches, earlier, later, cutoff, tolerance)
  require earlier.has(was), later.has(now), was.period == now.period
  require was.paid.value() != now.paid.value(), not was.is_partial

  claim any stretch in stretches {
    stretch.period == was.period
      and stretch.status
        == if tolerance.allows(now.paid.value() - was.paid.value()) {
          :rounding
        } else {
          :rewritten
        }
      and paid_or_nothing(stretch.earlier) == was.paid.value()
      and paid_or_nothing(stretch.later) == now.paid.value()
  }

  figures_are_in_order(earlier)
  figures_are_in_order(later)
  if stretches.find_where(each => each.period.contains(was.period)) is some(at)
      and earlier.find(was) is some(i)
      and later.find(now) is some(j) {
    shared_years_are_one_stretch(stretches[at], earlier, i, later, j, cutoff, tolerance)
    run_is_within(earlier, i, i + 1, was.period)
    run_is_within(later, j, j + 1, was.period)
  }
}

// History that the report doesn't list never moved by more than the tolerance. With a tolerance of
// 0, nothing is rounding.
pub proof fn no_larger_change_is_passed_over(
  stretch: Stretch,
  earlier: [Figure],
  later: [Figure],
  cutoff: Int,
  tolerance: Tolerance,
) {
  require stretch.is_true_to(earlier, later, cutoff, tolerance)

  spec size = (paid_or_nothing(stretch.later) - paid_or_nothing(stretch.earlier)).abs()
  claim if stretch.status is :unchanged | :rounding { size <= tolerance.limit.value() }
  claim if tolerance.limit.value() == 0 { stretch.status != :rounding }
}

// Editions that lump no years together leave nothing unseparated, unless a sum is partial.
pub proof fn only_lumps_are_unseparated(
  stretch: Stretch,
  earlier: [Figure],
  later: [Figure],
  cutoff: Int,
  tolerance: Tolerance,
) {
  require are_comparable(earlier, later, cutoff),
    stretch.is_true_to(earlier, later, cutoff, tolerance)
  require every figure in earlier + later { figure.period.first == figure.period.last }
  require every figure in earlier { not figure.is_partial }

  claim stretch.status != :unseparated

  figures_are_in_order(earlier)
  (was, now) = (within(earlier, stretch.period), within(later, stretch.period))
  prove every figure in now { figure.period.first == figure.period.last }
}
