// Amounts of goods, which are counted in both units and cents.

// One scan fits in 64 bits, so no script is long enough to overflow a total.
pub type Quantity = i128 where it >= 0

pub type Measure = units | cents

pub data Amount { units: Quantity = 0, cents: Quantity = 0 }

pub fn Amount.counted_in(self, measure: Measure) -> Quantity {
  match measure {
    :units => @units
    :cents => @cents
  }
}

pub fn Amount.plus(self, other: Amount) -> Amount {
  Amount { units: @units + other.units, cents: @cents + other.cents }
}

pub fn Amount.includes(self, part: Amount) -> Bool { part.units <= @units and part.cents <= @cents }

pub fn Amount.minus(self, part: Amount) -> Amount {
  require @includes(part)

  Amount { units: @units - part.units, cents: @cents - part.cents }
}

pub fn Amount.is_zero(self) -> Bool { @units == 0 and @cents == 0 }

// Sales and refunds are counted apart, so that neither hides the other.
pub data Tally { sold: Amount = Amount {}, refunded: Amount = Amount {} }

pub fn Tally.net(self, measure: Measure) -> i128 {
  @sold.counted_in(measure) - @refunded.counted_in(measure)
}

pub fn Tally.plus(self, other: Tally) -> Tally {
  Tally { sold: @sold.plus(other.sold), refunded: @refunded.plus(other.refunded) }
}

pub fn Tally.includes(self, part: Tally) -> Bool {
  @sold.includes(part.sold) and @refunded.includes(part.refunded)
}

pub fn Tally.minus(self, part: Tally) -> Tally {
  require @includes(part)

  Tally { sold: @sold.minus(part.sold), refunded: @refunded.minus(part.refunded) }
}

pub fn Tally.is_zero(self) -> Bool { @sold.is_zero() and @refunded.is_zero() }

// What was sold and refunded of one item, in a sale or in a whole store.
pub data ItemTally { item: Text, tally: Tally }
