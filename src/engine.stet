// Runs steps on the store, and makes a basket or a report wait when an allowance runs out.
//
// Each name takes its steps in order, so those after a step that waits are queued behind it.
// A report waits for the baskets in a row, and a basket waits for a report, but never for one
// that's waiting itself. That report starts over instead, so there can't be a deadlock. The
// exception is a basket that has yet to start, which waits for an urgent report. It holds nothing,
// so no report waits for it.
//
// A report that opened after a lane began to wait starts over too. Otherwise reports that overlap
// each other could keep the lane waiting for good.
//
// This file has the state, and takes each step. The parts in engine/ carry it out.
part engine/lanes, engine/reporting, engine/holding_back, engine/terms

import ./amounts { Amount, Measure, Quantity, Tally }
import ./events { Event, count_sales, questions_answered, total_sold }
import ./readers { Goal, Need, Reader, Readers, differ_only_in_announcements }
import ./reads { is_blocked }
import ./reports {
  Change, ChangeKind, Figure, Question, Report, committed_total, figure_of, fits_within, is_right,
  with_allowance,
}
import ./steps { BasketStep, Priority, ReportStep, Scan, Step }
import ./store { Basket, Store, is_in_the_way }

// What came of trying a step, or a part of one.
type Progress = goes_ahead | waits

pub type Engine {
  pub readonly store: Store = Store(),
  pub readonly sale_count: Size = 0,
  lanes: Map<Text, Lane> = Map(),
  readers: Readers = Readers(),
  ready_lanes: Deque<Text> = Deque(),
  events: List<Event> = [],
}
  // A row's unfinished part is exactly what the open baskets hold of it.
  claim every at, row in @store.rows {
    row.unfinished.sold.units == open_adds(at, :units, @lanes)
      and row.unfinished.sold.cents == open_adds(at, :cents, @lanes)
      and row.unfinished.refunded.units == open_refunds(at, :units, @lanes)
      and row.unfinished.refunded.cents == open_refunds(at, :cents, @lanes)
  }

  claim every _, lane in @lanes { lane.has_started or lane.basket.held.is_empty() }

  claim every _, lane in @lanes {
    every at, _ in lane.basket.held { at < @store.rows.size }
  }

  // A report that's waiting holds up no change, so the two never wait for each other.
  claim every _, reader in @readers.by_name {
    reader.waits_for is none or reader.waiting_to_change.is_empty()
  }

  // Each answer is right for the sales that came before it.
  claim every at, event in @events {
    if event is :answered(_, question, answer, _) {
      is_right(
        question,
        answer,
        total_before(question, @store, @events, :net) + total_sold(question, @events[..at], :net),
      )
    }
  }

  // Sales only change by an event that tells of it.
  claim every method except [restore_item, restore_sale_count, submit] {
    tells_of_each_sale(old self, self)
  }

  // No question is dropped or answered out of turn, and only an `allow` changes one.
  claim every method except [submit, allow] { keeps_questions(old self, self) }

pub fn Engine.new() -> Engine { Engine {} }

// Adds what an earlier run sold and refunded of the item, before this run's first step. Returns
// false if that refunds more than was ever sold.
pub fn Engine.restore_item(edit self, item: Str, tally: Tally) -> Bool {
  require @is_idle()
  claim if tally.sold.includes(tally.refunded) { result }
  claim if result {
    every question: Question, figure: Figure {
      committed_total(question, @store.rows, figure)
        == committed_total(question, old @store.rows, figure)
          + figure_of(question, item, tally, figure)
    }
  }

  @store.restore(item, tally)
}

// Counts that many sales of an earlier run, before this run's first step.
pub fn Engine.restore_sale_count(edit self, count: Size) {
  require @is_idle()
  claim @sale_count == old @sale_count + count and identical(@store, old @store)

  @sale_count += count
}

fn Engine.is_idle(self) -> Bool {
  @lanes.is_empty() and @events.is_empty() and @store.reports.is_empty()
}

// Takes a step that a Script has accepted, runs all that can run, and returns what happened.
pub fn Engine.submit(edit self, take step: Step) -> List<Event> {
  require @events.is_empty()

  // The sales among the events are all that has been committed meanwhile.
  claim @sale_count == old @sale_count + count_sales(result)
  claim every question: Question, figure: Figure {
    committed_total(question, @store.rows, figure)
      == committed_total(question, old @store.rows, figure) + total_sold(question, result, figure)
  }

  // Each answer is right for what was committed at its own moment, though more sales may follow it.
  claim every at, event in result {
    if event is :answered(_, question, answer, _) {
      earlier = committed_total(question, old @store.rows, :net)
      is_right(question, answer, earlier + total_sold(question, result[..at], :net))
    }
  }

  // A name's answers are to the questions that it asked, in order, with their latest allowances.
  claim every name: Text {
    identical(
      questions_answered(name, result) + @unanswered(name),
      questions_after(name, old self, old step),
    )
  }

  match take step {
    :basket(name, action) => {
      edit lane = @lanes.get_or_insert_by(name, () => Lane {})
      lane.queue.push_back(action)
      if lane.queue.size == 1 {
        lane.reports_before = @readers.reports_opened
        @ready_lanes.push_back(name)
      }
    }
    :report(name, action) => {
      @readers.enqueue(name, action)
      if not @readers.named(name).is_waiting() { @run_reader(name) }
    }
    :allow(name, allowance) => if @allow(name, allowance) { @wake_readers() }
  }

  prove every name: Text {
    identical(
      questions_answered(name, @events) + @unanswered(name),
      questions_after(name, old self, old step),
    )
  }

  @run_ready_lanes()
  replace(edit @events, [])
}
