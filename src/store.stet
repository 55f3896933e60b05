// The store in memory: a row for each item, and the baskets that change them.
import ./amounts { Amount, Line }
import ./rows { Row }

// A checkout transaction. `held` is what it has in each row, which a rollback has to take out.
// Adds commute, so baskets share rows and never wait for each other.
pub unique type Basket { held: Map<Size, Amount> }

pub fn Basket.new() -> Basket { Basket { held: Map() } }

// A row keeps its position for as long as the store is open.
pub type Store { pub readonly rows: List<Row>, positions: Map<Text, Size> }

pub fn Store.new() -> Store { Store { rows: [], positions: Map() } }

// Returns the position of the item's row, which is put at the end if the item is new.
pub fn Store.row_for(edit self, item: Str) -> Size {
  if @positions.get(item) is some(at) { return at }
  at = @rows.size
  @rows.push(Row(item))
  @positions[item] = at
  at
}

pub fn Store.add(edit self, edit basket: Basket, at: Size, amount: Amount) {
  @rows[at].add(amount)
  basket.held[at] = (basket.held.get(at) else Amount {}).plus(amount)
}

// The basket has to hold the amount.
pub fn Store.void(edit self, edit basket: Basket, at: Size, amount: Amount) {
  basket.held[at] = basket.held[at].minus(amount)
  @rows[at].take_back(amount)
}

// Returns what was sold.
pub fn Store.commit(edit self, take basket: Basket) -> List<Line> {
  var sold = List<Line>()
  for at, amount in basket.held {
    @rows[at].commit(amount)
    if not amount.is_zero() { sold.push(Line { item: @rows[at].item, amount }) }
  }

  sold
}

pub fn Store.roll_back(edit self, take basket: Basket) {
  for at, amount in basket.held { @rows[at].take_back(amount) }
}

// Returns all that has been sold, with no trace of any basket that's open or was rolled back.
pub fn Store.committed_lines(self) -> List<Line> {
  lines = @rows.map(row => Line { item: row.item, amount: row.committed() })
  lines.filter(line => not line.amount.is_zero())
}
