// A plain model of what a store holds after some runs, which `show` is tested against.
import ./entries { Entry, describe, entry_for, units }
import ./steps

// What has been sold, going by the script and the refunds that its run refused.
pub type Ledger { sale_count: Int = 0, sold: List<Entry> = [] }

pub fn Ledger.new() -> Ledger { Ledger {} }

// Follows a whole run. Every commit in it goes through in the end, however long it waits.
pub fn Ledger.add_run(edit self, lines: [Text], printed: Str) {
  var baskets = Map<Text, List<Entry>>(), refused = refusals_by_basket(printed)
  for line in lines {
    match steps.parse(line) else continue {
      :basket(name, :change(kind, scan)) =>
        baskets.get_or_insert(name, []).push(entry_for(kind, scan))
      :basket(name, :commit) => {
        for refund in refused[name].remove(0) {
          baskets[name].remove(baskets[name].find(refund) else panic("it asked for that refund"))
        }

        @sold.append(replace(edit baskets[name], []))
        @sale_count += 1
      }
      :basket(name, :abort) => {
        refused[name].remove(0)
        baskets[name].clear()
      }
      :report(_, _) | :allow(_, _) => {}
    }
  }
}

// For each name, the refunds that each of its baskets was refused.
fn refusals_by_basket(printed: Str) -> Map<Text, List<List<Entry>>> {
  var ended = Map<Text, List<List<Entry>>>(), open = Map<Text, List<Entry>>()
  for line in printed.lines() {
    words = line.words().list()
    edit refused = open.get_or_insert(words[0], [])
    if words[1] is "commits" | "rolls" {
      ended.get_or_insert(words[0], []).push(replace(edit refused, []))
    } else if words[1] == "can't" {
      step = steps.parse(line.cut(':').0.replace("can't ", ""))
      some(:basket(_, :change(:refund, scan))) = step else panic("a refusal repeats its step")
      refused.push(entry_for(:refund, scan))
    }
  }

  ended
}

// What `show` has to print.
pub fn Ledger.shown(self) -> Text {
  var text = ""
  for item in Set.of(@sold.map(entry => entry.item)).keys().sorted() {
    of_item = @sold.filter(entry => entry.item == item)
    if units(of_item) > 0 or of_item.any(entry => entry.is_refund) {
      text.add("{item}: {describe(of_item)}\n")
    }
  }

  text + "in all: sales {@sale_count}, {describe(@sold)}\n"
}
