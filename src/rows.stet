// One item's sales and refunds. There's a single version of them, which baskets change in place.
import ./amounts { Amount, Measure, Quantity, Tally }

// `value` includes the changes of open baskets, and `unfinished` is how much those come to.
pub type Row {
  pub readonly item: Text,
  pub readonly value: Tally = Tally {},
  pub readonly unfinished: Tally = Tally {},
} where value.includes(unfinished)
  // Rule 10 of NOTES.md, at its worst: every open refund commits, and every open add rolls back.
  claim @value.refunded.units <= @value.sold.units - @unfinished.sold.units
  claim @value.refunded.cents <= @value.sold.cents - @unfinished.sold.cents

pub fn Row.new(item: Str) -> Row { Row { item } }

// What the value would be if every open basket rolled back.
pub fn Row.committed(self) -> Tally {
  claim result.net(:units) >= 0 and result.net(:cents) >= 0

  @value.minus(@unfinished)
}

pub fn Row.reading(self, measure: Measure) -> Reading {
  adds = @unfinished.sold.counted_in(measure)
  refunds = @unfinished.refunded.counted_in(measure)
  Reading { low: @value.net(measure) - adds, adds, refunds }
}

// The committed sales, less every refund that's committed or open.
pub fn Row.refundable(self) -> Amount { @committed().sold.minus(@value.refunded) }

// Adds what an earlier run committed. Returns false if that refunds more than was ever sold.
pub fn Row.restore(edit self, tally: Tally) -> Bool {
  claim @committed() == (old self).committed().plus(if result { tally } else { Tally {} })

  if not @refundable().plus(tally.sold).includes(tally.refunded) { return false }
  @value = @value.plus(tally)
  true
}

pub fn Row.add(edit self, tally: Tally) {
  proved require @refundable().includes(tally.refunded)
  claim @committed() == (old self).committed()

  @value = @value.plus(tally)
  @unfinished = @unfinished.plus(tally)
}

pub fn Row.take_back(edit self, tally: Tally) {
  claim @committed() == (old self).committed()

  @unfinished = @unfinished.minus(tally)
  @value = @value.minus(tally)
}

pub fn Row.commit(edit self, tally: Tally) {
  claim @committed() == (old self).committed().plus(tally)

  @unfinished = @unfinished.minus(tally)
}

// What a report finds in some rows. `adds` and `refunds` are those of open baskets, and `low` is
// the net if just the refunds commit.
pub data Reading { low: Quantity = 0, adds: Quantity = 0, refunds: Quantity = 0 }

pub fn Reading.plus(self, other: Reading) -> Reading {
  Reading { low: @low + other.low, adds: @adds + other.adds, refunds: @refunds + other.refunds }
}

// Open adds and open refunds never cancel, since either may roll back without the other.
pub fn Reading.cost(self) -> Quantity { @adds + @refunds }
