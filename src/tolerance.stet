// How far apart two amounts may be, and differ only by rounding.
import ./amounts { Amount }

pub data Tolerance { limit: Amount } where not limit.negative

// Passes over no difference at all.
pub fn exact() -> Tolerance {
  claim result.limit.value() == 0

  Tolerance { limit: amounts.zero() }
}

pub fn Tolerance.is_exact(self) -> Bool { @limit.is_zero() }

pub fn Tolerance.covers(self, was: Amount, now: Amount) -> Bool {
  claim result == @allows(now.value() - was.value())

  now.sub(was).abs().compare(@limit) <= 0
}

// The change is at most the limit, up or down.
pub spec fn Tolerance.allows(self, change: Int) -> Bool {
  -@limit.value() <= change <= @limit.value()
}

pub Tolerance is Shown {
  fn text(self) -> Text { amounts.format(@limit) }
}

pub Tolerance is FromText {
  misfit = "must be digits, with at most two decimal places"

  fn read(text: Str) -> Tolerance? {
    if not text.bytes.all(byte => byte.is_digit() or byte == '.') { return none }

    Tolerance { limit: try amounts.parse(text) }
  }
}
