// Aligns one accident year's figures in two editions by calendar period.
import ./amounts { Amount }
import ./columns { Period }
import ./triangle { Figure }

pub type Status =
  | unchanged
  | rewritten    // both editions cover these years, and disagree about what was paid
  | new          // paid after the earlier edition
  | unseparated  // a lump keeps rewritten history from being told from other payments
  | added        // history that only the later edition shows
  | dropped      // history that only the earlier edition shows

// What an edition says was paid in a stretch, and the running total after that.
pub data Sum { paid: Amount, total: Amount }

// The fewest calendar years that neither edition has lumped with others.
pub data Stretch { period: Period, status: Status, earlier: Sum?, later: Sum? }

pub spec fn paid_in(figures: [Figure]) -> Int { figures.sum(figure => figure.paid.value()) }

pub spec fn paid_or_nothing(sum: Sum?) -> Int {
  if sum is some(known) { known.paid.value() } else { 0 }
}

pub spec fn earlier_paid(stretches: [Stretch]) -> Int {
  stretches.sum(each => paid_or_nothing(each.earlier))
}

pub spec fn later_paid(stretches: [Stretch]) -> Int {
  stretches.sum(each => paid_or_nothing(each.later))
}

pub spec fn new_paid(stretches: [Stretch]) -> Int {
  stretches.sum(each => if each.status == :new { paid_or_nothing(each.later) } else { 0 })
}

// `cutoff` is the earlier edition's latest calendar year.
pub fn align(earlier: [Figure], later: [Figure], cutoff: Int) -> List<Stretch> {
  // Nothing that either edition reports is lost or counted twice.
  claim earlier_paid(result) == paid_in(earlier)
  claim later_paid(result) == paid_in(later)

  // The new payments are exactly those for the years after the cutoff.
  claim new_paid(result) == paid_in(later.filter(figure => figure.period.first > cutoff))
  claim every stretch in result { is_true_to_status(stretch, cutoff) }

  history = later.filter(figure => figure.period.first <= cutoff)
  var stretches = align_history(earlier, history, cutoff)
  fresh = later.filter(figure => figure.period.first > cutoff)
  stretches.append(fresh.map(figure => Stretch {
    period: figure.period,
    status: :new,
    earlier: none,
    later: Sum { paid: figure.paid, total: figure.total },
  }))

  stretches
}

pub spec fn is_true_to_status(stretch: Stretch, cutoff: Int) -> Bool {
  is_in_both = stretch.earlier is not none and stretch.later is not none
  match stretch.status {
    :unchanged => is_in_both and stretch.earlier?.paid == stretch.later?.paid
    :rewritten => is_in_both and stretch.earlier?.paid != stretch.later?.paid
    :new => stretch.earlier is none and stretch.period.first > cutoff
    :unseparated => stretch.later is not none
    :added => stretch.earlier is none and stretch.period.last <= cutoff
    :dropped => stretch.later is none
  }
}

// A stretch ends wherever both editions have a figure that ends.
fn align_history(earlier: [Figure], later: [Figure], cutoff: Int) -> List<Stretch> {
  claim earlier_paid(result) == paid_in(earlier) and later_paid(result) == paid_in(later)
  claim new_paid(result) == 0
  claim every stretch in result { is_true_to_status(stretch, cutoff) }

  var stretches = List<Stretch>(), earlier_done = 0, later_done = 0
  for i, figure in later {
    invariant 0 <= earlier_done <= earlier.size and 0 <= later_done <= i
    invariant earlier_paid(stretches) == paid_in(earlier[..earlier_done])
    invariant later_paid(stretches) == paid_in(later[..later_done])
    invariant new_paid(stretches) == 0
    invariant every stretch in stretches { is_true_to_status(stretch, cutoff) }

    offset = earlier[earlier_done..].find_where(each => each.period.last == figure.period.last)
      else continue
    end = earlier_done + offset + 1
    stretches.push(stretch_of(earlier[earlier_done..end], later[later_done..i + 1], cutoff))
    earlier_done = end
    later_done = i + 1
  }

  if earlier_done < earlier.size or later_done < later.size {
    stretches.push(stretch_of(earlier[earlier_done..], later[later_done..], cutoff))
  }

  stretches
}

// The two runs of figures start in the same year, unless one is empty.
fn stretch_of(earlier: [Figure], later: [Figure], cutoff: Int) -> Stretch {
  require not earlier.is_empty() or not later.is_empty()
  claim paid_or_nothing(result.earlier) == paid_in(earlier)
    and paid_or_nothing(result.later) == paid_in(later)
  claim result.status != :new and is_true_to_status(result, cutoff)

  (was, now) = (sum_of(earlier), sum_of(later))
  (status, period): (Status, Period) = match (span_of(earlier), span_of(later)) {
    (some(before), some(after)) if before != after => {
      (:unseparated, Period { first: before.first, last: max(before.last, after.last) })
    }
    (some(both), some(_)) => (if was?.paid == now?.paid { :unchanged } else { :rewritten }, both)
    (some(before), none) => (:dropped, before)
    (none, some(after)) => (if after.last <= cutoff { :added } else { :unseparated }, after)
    (none, none) => panic("one edition has figures")
  }

  Stretch { period, status, earlier: was, later: now }
}

fn span_of(figures: [Figure]) -> Period? {
  Period { first: (try figures.first()).period.first, last: (try figures.last()).period.last }
}

fn sum_of(figures: [Figure]) -> Sum? {
  claim (result is none) == figures.is_empty()
  claim paid_or_nothing(result) == paid_in(figures)

  last = try figures.last()
  var paid = amounts.zero()
  for figure in figures { paid = paid.add(figure.paid) }

  Sum { paid, total: last.total }
}
