// What the crew is told, how it prints, and how two readings compare.

import ./fit { Estimate }

// A link that's beyond measurement is taken to have at least this rate.
const least_unmeasured_rate = 0.2

// `uneven` means that no single rate explains the counts, as when the link fades, or loses or
// inverts a packet. Its estimate is a rough one of the mean rate, with wide bounds.
pub type Reading = too_few_packets | measured(Estimate) | uneven(Estimate) | beyond_measurement

Reading is Shown {
  fn text(self) -> Text {
    match self {
      :too_few_packets => "too few packets"
      :measured(estimate) => describe(estimate)
      :uneven(estimate) => "uneven, roughly {describe(estimate)}"
      :beyond_measurement => "beyond measurement"
    }
  }
}

pub type Comparison = better | worse | unclear

// The estimate of a measured or an uneven reading.
pub fn Reading.estimate(self) -> Estimate? {
  match self {
    :measured(found) | :uneven(found) => found
    :too_few_packets | :beyond_measurement => none
  }
}

// Whether this reading shows a clearly better or worse link than the other does.
pub fn Reading.compare(self, other: Reading) -> Comparison {
  claim (result is :better) == (is_clear_of(self, other) and not is_clear_of(other, self))
  claim (result is :worse) == (is_clear_of(other, self) and not is_clear_of(self, other))

  match (@is_under(other), other.is_under(self)) {
    (true, false) => :better
    (false, true) => :worse

    // Each is only under the other if a caller has made an estimate with its bounds out of order.
    (false, false) | (true, true) => :unclear
  }
}

pub spec fn is_clear_of(lower: Reading, higher: Reading) -> Bool {
  match (lower, higher) {
    (:measured(a) | :uneven(a), :measured(b) | :uneven(b)) => a.high < b.low
    (:measured(a) | :uneven(a), :beyond_measurement) => a.high < 0.2
    else => false
  }
}

fn Reading.is_under(self, other: Reading) -> Bool {
  found = @estimate() else return false
  match other {
    :measured(theirs) | :uneven(theirs) => found.high < theirs.low
    :beyond_measurement => found.high < least_unmeasured_rate
    :too_few_packets => false
  }
}

fn describe(estimate: Estimate) -> Text {
  if estimate.rate == 0.0 { return "no errors seen (under {scientific(estimate.high)})" }

  "{scientific(estimate.rate)} ({scientific(estimate.low)} to {scientific(estimate.high)})"
}

// Writes a rate with three digits, as in 1.25e-4.
fn scientific(rate: F64) -> Text {
  if rate <= 0.0 or not rate.is_finite() { return "{rate}" }

  exponent = rate.log10().floor()
  digits = (rate / F64(10).pow(exponent)).to_fixed(2)
  if digits == "10.00" { "1.00e{exponent + 1.0}" } else { "{digits}e{exponent}" }
}
