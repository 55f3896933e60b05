// How the tests' plain models count. They keep an entry for every scan, and add those up each time,
// with none of the program's arithmetic.
import ./reports { ChangeKind, Question }
import ./steps { Scan }

// An add, or a void or a refund if its units are negative.
pub data Entry { item: Text, units: Int, price: Int, is_refund: Bool }

pub fn entry_for(kind: ChangeKind, scan: Scan) -> Entry {
  Entry {
    item: scan.item,
    units: if kind is :add { scan.units } else { -scan.units },
    price: scan.price,
    is_refund: kind is :refund,
  }
}

pub fn worth(entries: [Entry], question: Question) -> Int {
  asked_for = entries.filter(entry => question.items.size == 0 or question.items.has(entry.item))
  asked_for.sum(entry => if question.measure is :units {
    entry.units
  } else {
    entry.units * entry.price
  })
}

pub fn units(entries: [Entry]) -> Int { entries.sum(entry => entry.units) }

pub fn cents(entries: [Entry]) -> Int { entries.sum(entry => entry.units * entry.price) }

pub fn describe(entries: [Entry]) -> Text {
  net = "units {units(entries)}, cents {cents(entries)}"
  refunds = entries.filter(entry => entry.is_refund)
  if refunds.is_empty() { return net }
  "{net}, after refunds of units {-units(refunds)}, cents {-cents(refunds)}"
}
