part of alignment

pub proof fn figures_are_in_order(figures: [Figure]) {
  require follow_one_another(figures)

  claim every j in 0..figures.size {
    every i in 0..j { figures[i].period.last < figures[j].period.first }
  }
}

pub proof fn totals_are_sums(figures: [Figure], count: Int) {
  require totals_match_payments(figures), 0 <= count <= figures.size

  claim paid_in(figures[..count]) == if count == 0 { 0 } else { figures[count - 1].total.value() }

  if count > 0 { totals_are_sums(figures, count - 1) }
}

// The figures in `from..to` lie in the period, and the others lie before it or after it.
spec fn is_run_of(figures: [Figure], from: Int, to: Int, period: Period) -> Bool {
  0 <= from <= to <= figures.size and every i, figure in figures {
    if i < from {
      figure.period.last < period.first
    } else if i < to {
      period.contains(figure.period)
    } else {
      figure.period.first > period.last
    }
  }
}

proof fn run_is_within(figures: [Figure], from: Int, to: Int, period: Period) {
  require is_run_of(figures, from, to, period)

  claim within(figures, period) == figures[from..to] and splits_none(period, figures)

  filter_none(figures[..from], figure => period.contains(figure.period))
  filter_all(figures[from..to], figure => period.contains(figure.period))
}

proof fn later_figures_are_ignored(
  stretch: Stretch,
  earlier: [Figure],
  later: [Figure],
  split: Int,
  cutoff: Int,
  tolerance: Tolerance,
) {
  require 0 <= split <= later.size, stretch.is_true_to(earlier, later[..split], cutoff, tolerance)
  require every i in split..later.size { later[i].period.first > stretch.period.last }

  claim stretch.is_true_to(earlier, later, cutoff, tolerance)

  filter_none(later[split..], figure => stretch.period.contains(figure.period))
}

proof fn equal_sums_have_equal_values(was: Sum?, now: Sum?) {
  claim if was is some(a) and now is some(b) {
    (a.paid == b.paid) == (a.paid.value() == b.paid.value())
  }

  if was is some(a) and now is some(b) { a.paid.equals_by_value(b.paid) }
}

proof fn shared_years_are_one_stretch(
  stretch: Stretch,
  earlier: [Figure],
  i: Int,
  later: [Figure],
  j: Int,
  cutoff: Int,
  tolerance: Tolerance,
) {
  require are_comparable(earlier, later, cutoff),
    stretch.is_true_to(earlier, later, cutoff, tolerance)
  require 0 <= i < earlier.size, 0 <= j < later.size, earlier[i].period == later[j].period
  require stretch.period.has(earlier[i].period.last)

  claim stretch.period == earlier[i].period

  figures_are_in_order(earlier)
  figures_are_in_order(later)
  (was, now) = (within(earlier, stretch.period), within(later, stretch.period))
  if stretch.period.first < earlier[i].period.first {
    prove was[0].period.first < earlier[i].period.first
      or now[0].period.first < earlier[i].period.first
    prove i > 0 and j > 0
  }
}
