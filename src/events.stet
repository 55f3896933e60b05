// What the engine tells its user, and the line that's printed for each event.
import ./amounts { Amount, ItemTally, Quantity, Tally }
import ./reports { Answer, Figure, Question, total_of }
import ./steps { Scan }

pub type Event =
  | committed(basket: Text, sale_number: Int, sold: List<ItemTally>)
  | rolled_back(basket: Text)
  | refund_refused(basket: Text, Scan, left: Amount)
  | basket_waits(basket: Text, report: Text, item: Text)
  | basket_waits_to_start(basket: Text, report: Text)
  | report_waits(report: Text, item: Text)
  | report_starts_over(report: Text, basket: Text)
  | allowance_changed(report: Text, allowance: Quantity)
  | allowance_refused(report: Text, allowance: Quantity, Answer)
  | no_open_report(name: Text)
  | answered(report: Text, Question, Answer, unmet_items: List<Text>)

pub fn describe(event: Event) -> Text {
  match event {
    :committed(basket, number, sold) => "{basket} commits sale {number}: {describe_sum(sold)}"
    :rolled_back(basket) => "{basket} rolls back"
    :refund_refused(basket, scan, left) =>
      "{basket} can't refund {scan.item} {scan.units} {scan.price}: {describe_amount(left)} left"
    :basket_waits(basket, report, item) => "{basket} waits for {report}, which has read {item}"
    :basket_waits_to_start(basket, report) => "{basket} waits to start, as {report} is urgent"
    :report_waits(report, item) => "{report} waits to read {item}"
    :report_starts_over(report, basket) => "{report} starts over to let {basket} through"
    :allowance_changed(report, allowance) => "{report} now allows {allowance}"
    :allowance_refused(report, allowance, answer) =>
      "{report} can't allow {allowance}: its bounds are already {answer.width()} apart"
    :no_open_report(name) => "{name} has no open report"
    :answered(report, question, answer, _) => {
      total = "{question.measure.name} {answer.total}, between {answer.low} and {answer.high}"
      "{report} reports {total}, charged {answer.charged} of {question.allowance}"
    }
  }
}

// Returns the event's lines for standard error.
pub fn warnings(event: Event) -> List<Text> {
  :answered(report, _, _, unmet_items) = event else return []
  unmet_items.map(item => "totals: {report} asked about \"{item}\", which the store hasn't met")
}

fn describe_sum(sold: [ItemTally]) -> Text {
  var sum = Tally {}
  for part in sold { sum = sum.plus(part.tally) }
  describe_tally(sum)
}

fn describe_tally(tally: Tally) -> Text {
  net = "units {tally.net(:units)}, cents {tally.net(:cents)}"
  if tally.refunded.is_zero() { return net }
  "{net}, after refunds of {describe_amount(tally.refunded)}"
}

fn describe_amount(amount: Amount) -> Text { "units {amount.units}, cents {amount.cents}" }

// Returns a line for each item in order of name, and then one for them all.
pub fn describe_sales(sale_count: Int, take sold: List<ItemTally>) -> List<Text> {
  sold.sort_by(part => part.item[..])
  var lines = sold.map(part => "{part.item}: {describe_tally(part.tally)}")
  lines.push("in all: sales {sale_count}, {describe_sum(sold)}")
  lines
}

pub spec fn count_sales(happened: [Event]) -> Int {
  happened.count(event => event is :committed(_, _, _))
}

// What the sales among these events add to the true answer.
pub spec fn total_sold(question: Question, happened: [Event], figure: Figure) -> Int {
  happened.sum(event => if event is :committed(_, _, sold) {
    total_of(question, sold, figure)
  } else {
    0
  })
}

pub spec fn questions_answered(name: Str, happened: [Event]) -> [Question] {
  happened.flat_map(event => if event is :answered(report, question, _, _) and report == name {
    [question]
  } else {
    []
  })
}
