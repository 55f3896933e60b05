// Amounts of goods, which are counted in both units and cents.

// One scan fits in 64 bits, so no script is long enough to overflow a total.
pub type Quantity = i128 where it >= 0

pub type Measure = units | cents

pub data Amount { units: Quantity = 0, cents: Quantity = 0 }

pub fn Amount.counted_in(self, measure: Measure) -> Quantity {
  match measure {
    :units => @units
    :cents => @cents
  }
}

pub fn Amount.plus(self, other: Amount) -> Amount {
  Amount { units: @units + other.units, cents: @cents + other.cents }
}

pub fn Amount.includes(self, part: Amount) -> Bool { part.units <= @units and part.cents <= @cents }

pub fn Amount.minus(self, part: Amount) -> Amount {
  require @includes(part)

  Amount { units: @units - part.units, cents: @cents - part.cents }
}

pub fn Amount.is_zero(self) -> Bool { @units == 0 and @cents == 0 }

// An amount of one item.
pub data Line { item: Text, amount: Amount }
