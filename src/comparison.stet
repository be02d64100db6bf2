// Compares two editions: what moved in each accident year, and which figures changed.
import ./alignment {
  Status, Stretch, earlier_paid, later_paid, tell_apart, is_aligned, new_paid, paid_after, paid_in,
  paid_or_nothing, within,
}
import ./amounts { Amount }
import ./basis { Basis }
import ./columns { Period }
import ./prior { is_taken_apart }
import ./tolerance { Tolerance }
import ./triangle { row_name, Figure, Triangle, end_by, follow_one_another, totals_match_payments }

// As a Prior row, it holds all older accident years too.
pub data AccidentYear { year: Int, is_prior: Bool, stretches: List<Stretch> }

pub fn AccidentYear.name(self) -> Text { row_name(@year, @is_prior) }

spec fn AccidentYear.compares(
  self,
  earlier: [Figure],
  later: [Figure],
  cutoff: Int,
  tolerance: Tolerance,
) -> Bool {
  is_aligned(@stretches, earlier, later, cutoff, tolerance)
    and earlier_paid(@stretches) == paid_in(earlier)
    and later_paid(@stretches) == paid_in(later)
    and new_paid(@stretches) == paid_after(later, cutoff)
    and every stretch in @stretches { stretch.status != :new or stretch.earlier is none }
}

// The editions were given in the wrong order.
pub data Backward {}

// Returns each accident year that either edition has figures for, oldest first. Those that the
// later Prior row holds are one.
pub fn compare(earlier: Triangle, later: Triangle, tolerance: Tolerance) -> List<AccidentYear> {
  claim fails == (later.as_of < earlier.as_of or is_taken_apart(earlier, later))
  claim if succeeds {
    every i in 1..result.size { result[i - 1].year < result[i].year }
  }

  claim if succeeds {
    every year: Int {
      result.any(each => each.year == year) == is_compared(earlier, later, year)
    }
  }

  claim if succeeds {
    every each in result {
      was = counterparts(earlier, later, prior.gather(earlier, later), each.year)
      each.compares(was, later.figures_of(each.year), earlier.as_of, tolerance)
    }
  }

  if later.as_of < earlier.as_of { fail Backward {} }
  prior.require_whole(earlier, later)

  gathered = prior.gather(earlier, later)
  prior_year = later.prior_year() else earlier.prior_year()
  accident_years(earlier, later).map(year => {
    was = counterparts(earlier, later, gathered, year)
    stretches = alignment.align(was, later.figures_of(year), earlier.as_of, tolerance)
    AccidentYear { year, is_prior: year == prior_year, stretches }
  })
}

// The earlier figures that a row of the later edition is compared with. `gathered` has those for
// its Prior row.
pub fn counterparts(earlier: Triangle, later: Triangle, gathered: [Figure], year: Int) -> [Figure] {
  claim result == if later.prior_year() == year { gathered } else { earlier.figures_of(year) }

  if later.prior_year() == year { gathered } else { earlier.figures_of(year) }
}

spec fn is_compared(earlier: Triangle, later: Triangle, year: Int) -> Bool {
  later.has_figures_for(year) or match later.prior_year() {
    some(last) if year < last => false
    some(last) if year == last => any row in earlier.rows {
      row.accident_year <= last and row.figures.size > 0
    }
    else => earlier.has_figures_for(year)
  }
}

fn accident_years(earlier: Triangle, later: Triangle) -> List<Int> {
  claim every i in 1..result.size { result[i - 1] < result[i] }
  claim every year: Int { result.has(year) == is_compared(earlier, later, year) }

  followed = earlier.years_with_figures().map(year => max(year, later.prior_year() else year))
  prove every row in earlier.rows {
    if row.figures.size > 0 {
      followed.has(max(row.accident_year, later.prior_year() else row.accident_year))
    }
  }

  var years = (followed + later.years_with_figures()).sorted()
  years.dedup()
  years
}

// How the total paid got from one edition to the next.
pub data Movement {
  earlier: Amount = amounts.zero(),
  rewritten: Amount = amounts.zero(),
  rounding: Amount = amounts.zero(),
  new_payments: Amount = amounts.zero(),
  unseparated: Amount = amounts.zero(),
  added_or_dropped: Amount = amounts.zero(),
  later: Amount = amounts.zero(),
}

spec fn Movement.adds_up(self) -> Bool {
  @later.value()
    == @earlier.value()
      + @rewritten.value()
      + @rounding.value()
      + @new_payments.value()
      + @unseparated.value()
      + @added_or_dropped.value()
}

pub fn movement(stretches: [Stretch]) -> Movement {
  claim result.adds_up()
  claim result.earlier.value() == earlier_paid(stretches)
    and result.later.value() == later_paid(stretches)
  claim result.new_payments.value() == change_in(stretches, :new)
  claim result.rewritten.value()
    == change_in(stretches, :rewritten) + change_in(stretches, :unchanged)
  claim result.rounding.value() == change_in(stretches, :rounding)
  claim result.unseparated.value() == change_in(stretches, :unseparated)
  claim result.added_or_dropped.value()
    == change_in(stretches, :added) + change_in(stretches, :dropped)

  var moved = Movement {}
  for i, stretch in stretches {
    invariant moved.new_payments.value() == change_in(stretches[..i], :new)
    invariant moved.rewritten.value()
      == change_in(stretches[..i], :rewritten) + change_in(stretches[..i], :unchanged)
    invariant moved.rounding.value() == change_in(stretches[..i], :rounding)
    invariant moved.unseparated.value() == change_in(stretches[..i], :unseparated)
    invariant moved.added_or_dropped.value()
      == change_in(stretches[..i], :added) + change_in(stretches[..i], :dropped)

    if stretch.earlier is some(sum) { moved.earlier = moved.earlier.add(sum.paid) }
    if stretch.later is some(sum) { moved.later = moved.later.add(sum.paid) }

    step = change(stretch)
    match stretch.status {
      :unchanged | :rewritten => moved.rewritten = moved.rewritten.add(step)
      :rounding => moved.rounding = moved.rounding.add(step)
      :new => moved.new_payments = moved.new_payments.add(step)
      :unseparated => moved.unseparated = moved.unseparated.add(step)
      :added | :dropped => moved.added_or_dropped = moved.added_or_dropped.add(step)
    }
  }

  moved
}

// However much history was rewritten, an accident year's new payments are just what the later
// edition shows for the years after the earlier one, and its totals are the editions' own.
pub proof fn only_later_years_are_new(
  earlier: Triangle,
  later: Triangle,
  tolerance: Tolerance,
  at: Int,
) {
  claim if compare(earlier, later, tolerance) returns years and years.get(at) is some(each) {
    moved = movement(each.stretches)
    moved.new_payments.value() == paid_after(later.figures_of(each.year), earlier.as_of)
      and moved.earlier.value()
        == paid_in(counterparts(earlier, later, prior.gather(earlier, later), each.year))
      and moved.later.value() == paid_in(later.figures_of(each.year))
  }
}

// How much a stretch moves the total paid.
pub fn change(stretch: Stretch) -> Amount {
  claim result.value() == paid_or_nothing(stretch.later) - paid_or_nothing(stretch.earlier)

  (stretch.later?.paid else amounts.zero()).sub(stretch.earlier?.paid else amounts.zero())
}

spec fn change_in(stretches: [Stretch], status: Status) -> Int {
  stretches.sum(each => if each.status == status {
    paid_or_nothing(each.later) - paid_or_nothing(each.earlier)
  } else {
    0
  })
}

pub table Mark | sign: Str {
  same         | " "
  changed      | "*"
  rounding     | "~"
  new          | "+"
  unmatched    | "?"
}

// Marks a figure of the later edition, given the earlier one's for the same row. The later row's
// running totals count from `start`.
pub fn mark(
  figure: Figure,
  start: Int,
  earlier: [Figure],
  cutoff: Int,
  shown: Basis,
  tolerance: Tolerance,
) -> Mark {
  require start <= figure.period.first
  proved require end_by(earlier, cutoff),
    follow_one_another(earlier),
    totals_match_payments(earlier)

  // A figure is marked as changed exactly if the earlier edition gives another amount for its
  // years, and is left unmarked exactly if it gives that very amount. A partial sum isn't another
  // amount.
  spec given = amount_given(earlier, figure.period, start, shown)
  claim (result is :changed | :rounding)
    == (given is some(was)
      and was != figure.amount(shown).value()
      and not any each in earlier { each.is_partial and each.period.last == figure.period.last })
  claim (result == :same) == (given is some(was) and was == figure.amount(shown).value())
  claim (result == :new) == (figure.period.first > cutoff)

  // A change gets the mark of rounding exactly if it's within the tolerance.
  claim if result is :changed | :rounding and given is some(was) {
    (result == :rounding) == tolerance.allows(figure.amount(shown).value() - was)
  }

  first = if shown == :running { start } else { figure.period.first }
  counterpart = alignment.paid_for(earlier, Period { ..figure.period, first })
  amount = counterpart else return if figure.period.first > cutoff { :new } else { :unmatched }
  proof amount.equals_by_value(figure.amount(shown))
  if amount == figure.amount(shown) { return :same }

  is_partial = earlier.any(each => each.is_partial and each.period.last == figure.period.last)
  if is_partial { return :unmatched }

  if tolerance.covers(amount, figure.amount(shown)) { :rounding } else { :changed }
}

// What the figures give for just these years, in one figure or in several. A running total covers
// every year from the row's start on.
spec fn amount_given(figures: [Figure], period: Period, start: Int, shown: Basis) -> Int? {
  years = if shown == :running and start <= period.first {
    Period { ..period, first: start }
  } else {
    period
  }

  if tell_apart(figures, years) { paid_in(within(figures, years)) } else { none }
}
