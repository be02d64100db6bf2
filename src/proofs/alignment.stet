part of alignment

proof fn figures_are_in_order(figures: [Figure], start: Int) {
  require are_unbroken(figures, start)

  claim every j in 0..figures.size {
    figures[j].period.first >= start
      and every i in 0..j { figures[i].period.last < figures[j].period.first }
  }
}

proof fn stretches_are_in_order(stretches: [Stretch], start: Int) {
  require are_consecutive(stretches, start)

  claim every j in 0..stretches.size {
    every i in 0..j { stretches[i].period.last < stretches[j].period.first }
  }
}

// The figures in `from..to` lie in the period, and the others lie before it or after it.
spec fn is_run_of(figures: [Figure], from: Int, to: Int, period: Period) -> Bool {
  0 <= from <= to <= figures.size and every i, figure in figures {
    if i < from {
      figure.period.last < period.first
    } else if i < to {
      period.contains(figure.period)
    } else {
      figure.period.first > period.last
    }
  }
}

proof fn run_is_within(figures: [Figure], from: Int, to: Int, period: Period) {
  require is_run_of(figures, from, to, period)

  claim within(figures, period) == figures[from..to] and splits_none(period, figures)

  filter_none(figures[..from], figure => period.contains(figure.period))
  filter_all(figures[from..to], figure => period.contains(figure.period))
}

proof fn run_fills(figures: [Figure], from: Int, to: Int, period: Period) {
  require follow_one_another(figures), 0 <= from <= to < figures.size
  require figures[from].period.first == period.first, figures[to].period.last == period.last

  claim fill(figures, period)

  if from < to {
    run_fills(figures, from, to - 1, Period { ..period, last: figures[to - 1].period.last })
  }
}

proof fn later_figures_are_ignored(
  stretch: Stretch,
  earlier: [Figure],
  later: [Figure],
  split: Int,
  cutoff: Int,
) {
  require 0 <= split <= later.size, stretch.is_true_to(earlier, later[..split], cutoff)
  require every i in split..later.size { later[i].period.first > stretch.period.last }

  claim stretch.is_true_to(earlier, later, cutoff)

  filter_none(later[split..], figure => stretch.period.contains(figure.period))
}

proof fn equal_sums_have_equal_values(was: Sum?, now: Sum?) {
  claim if was is some(a) and now is some(b) {
    (a.paid == b.paid) == (a.paid.value() == b.paid.value())
  }

  if was is some(a) and now is some(b) { a.paid.equals_by_value(b.paid) }
}

proof fn some_stretch_has(stretches: [Stretch], start: Int, year: Int) {
  require are_consecutive(stretches, start), start <= year < year_after(stretches, start)

  claim any stretch in stretches { stretch.period.has(year) }

  if stretches.last() is some(last) and year < last.period.first {
    some_stretch_has(stretches[..stretches.size - 1], start, year)
  }
}

proof fn shared_years_are_one_stretch(
  stretch: Stretch,
  earlier: [Figure],
  i: Int,
  later: [Figure],
  j: Int,
  cutoff: Int,
) {
  require are_comparable(earlier, later, cutoff), stretch.is_true_to(earlier, later, cutoff)
  require 0 <= i < earlier.size, 0 <= j < later.size, earlier[i].period == later[j].period
  require stretch.period.has(earlier[i].period.last)

  claim stretch.period == earlier[i].period

  if stretch.period.first < earlier[i].period.first { prove i > 0 and j > 0 }
}
