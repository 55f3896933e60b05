// One item's sales. There's a single version of them, which baskets change in place.
import ./amounts { Amount }

// `value` includes the changes of open baskets, and `unfinished` is how much those come to.
pub type Row {
  pub readonly item: Text,
  pub readonly value: Amount = Amount {},
  pub readonly unfinished: Amount = Amount {},
} where unfinished.units <= value.units and unfinished.cents <= value.cents

pub fn Row.new(item: Str) -> Row { Row { item } }

// What the value would be if every open basket rolled back.
pub fn Row.committed(self) -> Amount { @value.minus(@unfinished) }

pub fn Row.add(edit self, amount: Amount) {
  claim @committed() == (old self).committed()

  @value = @value.plus(amount)
  @unfinished = @unfinished.plus(amount)
}

pub fn Row.take_back(edit self, amount: Amount) {
  claim @committed() == (old self).committed()

  @unfinished = @unfinished.minus(amount)
  @value = @value.minus(amount)
}

pub fn Row.commit(edit self, amount: Amount) {
  claim @committed() == (old self).committed().plus(amount)

  @unfinished = @unfinished.minus(amount)
}
