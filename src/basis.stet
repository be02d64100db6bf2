// Converts one accident year's figures between running totals and yearly payments.
import big
import ./amounts { Amount }

// What a table's figures are.
pub table Basis | title: Str {
  running       | "Running totals"
  yearly        | "Yearly payments"
}

// Each payment is its running total less the one before it.
pub spec fn is_paid_by(totals: [Amount], payments: [Amount]) -> Bool {
  totals.size == payments.size and every i in 0..totals.size {
    payments[i].value() == totals[i].value() - if i == 0 { 0 } else { totals[i - 1].value() }
  }
}

pub fn to_yearly(totals: [Amount]) -> List<Amount> {
  claim is_paid_by(totals, result)

  var payments = List<Amount>()
  for i, total in totals {
    payments.push(if i == 0 { total } else { total.sub(totals[i - 1]) })
  }

  payments
}

pub fn to_running(payments: [Amount]) -> List<Amount> {
  claim is_paid_by(result, payments)

  var totals = List<Amount>()
  for i, payment in payments {
    totals.push(if i == 0 { payment } else { totals[i - 1].add(payment) })
  }

  totals
}

pub proof fn running_totals_are_restored(totals: [Amount]) {
  claim to_running(to_yearly(totals)) == totals

  payments = to_yearly(totals)
  restored = to_running(payments)
  prove every i in 0..totals.size { restored[i] == totals[i] } by {
    restored[i].equals_by_value(totals[i])
  }
}

pub proof fn yearly_payments_are_restored(payments: [Amount]) {
  claim to_yearly(to_running(payments)) == payments

  restored = to_yearly(to_running(payments))
  prove every i in 0..payments.size { restored[i] == payments[i] } by {
    restored[i].equals_by_value(payments[i])
  }
}

test "a recovery is a negative payment" {
  totals = [100, 150, 140].map(n => big.Integer.from_int(n))
  payments = [100, 50, -10].map(n => big.Integer.from_int(n))
  expect to_yearly(totals) == payments
  expect to_running(payments) == totals
}
