// Follows a script line by line, to catch each mistake at its own line. A step that passes can't be
// a mistake later, however long it has to wait. The engine may refuse a refund, but that starts its
// basket all the same, and no void depends on it.
import ./amounts { Quantity }
import ./steps { BasketStep, Mistake, Price, ReportStep, Step }

// The units that a basket has added, by item and price.
type Contents = Map<(Text, Price), Quantity>

// What's open after the lines so far, as if none of them had to wait.
pub type Script { baskets: Map<Text, Contents>, reports: Set<Text> }

pub fn Script.new() -> Script { Script { baskets: Map(), reports: Set() } }

// Returns the line's step, if it has one. A line with a mistake changes nothing.
pub fn Script.accept(edit self, line: [u8]) -> Step? {
  step = try steps.parse(line)
  match step {
    :basket(name, action) => @accept_basket_step(name, action)
    :report(name, action) => @accept_report_step(name, action)

    // Only the engine knows whether the name's report has been answered yet.
    :allow(_, _) => {}
  }

  step
}

fn Script.accept_basket_step(edit self, name: Str, step: BasketStep) {
  match step {
    :change(:add, scan) => {
      edit contents = @baskets.get_or_insert(name, Map())
      contents.get_or_insert((scan.item, scan.price), 0) += scan.units
    }
    :change(:void, scan) => {
      edit contents = @baskets.get(name) else fail Mistake.no_such_basket
      edit units = contents.get((scan.item, scan.price)) else fail Mistake.not_in_basket
      if units < scan.units { fail Mistake.not_in_basket }
      units -= scan.units
    }
    :change(:refund, _) => _ = @baskets.get_or_insert(name, Map())
    :commit | :abort => if @baskets.swap_remove(name) is none { fail Mistake.no_such_basket }
  }
}

fn Script.accept_report_step(edit self, name: Str, step: ReportStep) {
  match step {
    :open(_, _) => if not @reports.add(name) { fail Mistake.report_is_open }
    :read_items(_) => if not @reports.has(name) { fail Mistake.no_such_report }
    :finish => if not @reports.swap_remove(name) { fail Mistake.no_such_report }
  }
}

// Returns the steps that end what the script left open. After them, nobody has anything to wait
// for.
pub fn Script.closing_steps(take self) -> List<Step> {
  aborts = @baskets.keys().sorted().map(name => Step.basket(name, :abort))
  aborts + @reports.keys().sorted().map(name => Step.report(name, :finish))
}
