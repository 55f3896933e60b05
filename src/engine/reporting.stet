// Runs the steps of reports. A report waits at a row that it can't afford, until that row gets
// cheaper or the report gets more room.
part of engine

// Runs the reader's steps until it has none left, or has to wait.
fn Engine.run_reader(edit self, name: Str) {
  proved require @readers.is_free(name)

  first_number = @readers.named(name).number
  while not @store.reports.has(name) or @reach_goal(name) is :goes_ahead {
    invariant tells_of_each_sale(old self, self)
    invariant keeps_questions(old self, self)
    invariant @readers.is_free(name)

    if @readers.named(name).queue.is_empty() { break }
    @set_next_goal(name)
  }

  // A report that waits again at once has had no break, but the name's next one is another
  // report.
  if not @readers.named(name).is_waiting() or @readers.named(name).number != first_number {
    @end_announced_waits(name)
  }

  if not @store.reports.has(name) { @readers.remove(name) }
}

// Takes the reader's first queued step, which may open a report.
fn Engine.set_next_goal(edit self, name: Str) {
  proved require @readers.is_free(name)
  claim @readers.is_free(name)

  step = @readers.named(name).queue.pop_front() else panic("it has a step")
  spec opened = opened_by(step)
  goal: Goal = match take step {
    :open(question, priority) => {
      @readers.open(name, priority)
      @store.open_report(name, question)
      :up_to(0)
    }
    :read_items(count) => :up_to(@store.end_of_next_items(name, count))
    :finish => :finish
  }

  @readers.named(name).goal = goal

  prove identical(queued_questions(name, old @readers), opened + queued_questions(name, @readers))
  prove identical(open_question(name, @store), open_question(name, old @store) + opened)
  prove identical(@unanswered(name), (old self).unanswered(name))
  prove every other: Text {
    other == name or identical(open_question(other, @store), open_question(other, old @store))
  }

  prove every other: Text {
    other == name
      or identical(queued_questions(other, @readers), queued_questions(other, old @readers))
  }
}

// Reads as far as the report has been asked to, unless it has to wait on the way.
fn Engine.reach_goal(edit self, name: Str) -> Progress {
  claim result is :goes_ahead
    or (@store.reports.has(name) and is_blocked(@store.reports[name], @store.rows))
  claim if result is :goes_ahead {
    @readers.named(name).waits_for == (old @readers).named(name).waits_for
  } else {
    @readers.named(name).waits_for?.at == @store.reports[name].position
  }

  goal = @readers.named(name).goal
  end = if goal is :up_to(position) { position } else { @store.rows.size }
  @store.read_up_to(name, end)

  at = @store.reports[name].position
  if at < end {
    @wait_at(name, at)
    @events.push(:report_waits(name, @store.rows[at].item))
    return :waits
  }

  release(edit @readers.named(name).waiting_to_start, edit @ready_lanes)
  if goal is :finish { @answer(name) }
  :goes_ahead
}

// Ends a report that has read every row, and gives a turn to the lanes that were waiting for it.
fn Engine.answer(edit self, name: Str) {
  claim @readers.named(name).waits_for == (old @readers).named(name).waits_for

  question = @store.reports[name].question
  unmet_items = @store.unmet_items(question)
  @events.push(:answered(name, question, @store.finish_report(name), unmet_items))
  release(edit @readers.named(name).waiting_to_change, edit @ready_lanes)
}

// A report that waits holds up no change, so the lanes that were waiting for it get a turn.
fn Engine.wait_at(edit self, name: Str, at: Size) {
  claim @readers.named(name).waits_for?.at == at and identical(@store, old @store)

  report = @store.reports[name]
  @readers.wait(name, Need { at, measure: report.question.measure, room: report.room() })
  release(edit @readers.named(name).waiting_to_change, edit @ready_lanes)
}

// A report that has started over also waits until it can afford the row that stopped it. Reading
// the rows before that any sooner would only put it in the lanes' way again.
fn Engine.wake_readers(edit self) {
  for name in @readers.take_due(@store.rows) {
    invariant tells_of_each_sale(old self, self)
    invariant keeps_questions(old self, self)

    need = @readers.named(name).waits_for else panic("it was waiting")
    if @store.reports[name].can_read(@store.rows[need.at]) {
      @readers.wake(name)
      @run_reader(name)
    } else {
      @wait_at(name, need.at)
    }
  }
}

// Gives the name's open report the allowance, and a turn to the lanes that wait to change its rows.
// Returns false if there's no such report, or its bounds are already wider than that.
fn Engine.allow(edit self, name: Str, allowance: Quantity) -> Bool {
  claim result == ((old @store.reports).get(name) is some(open) and fits_within(open, allowance))
  claim every other: Text {
    identical(
      questions_answered(other, @events) + @unanswered(other),
      questions_answered(other, old @events)
        + questions_after(other, old self, :allow(name, allowance)),
    )
  }

  // Nothing changes but that one allowance, and whose turn it is.
  claim identical(@store.rows, old @store.rows) and identical(@lanes, old @lanes)
  claim every other, report in old @store.reports {
    is_changed = result and other == name
    identical(
      @store.reports[other],
      if is_changed { with_allowance(report, allowance) } else { report },
    )
  }

  claim every other, reader in old @readers.by_name {
    is_changed = result and other == name
    identical(
      @readers.named(other),
      if is_changed { reader.with_no_change_waiting() } else { reader },
    )
  }

  claim @ready_lanes.items()
    == (old @ready_lanes).items()
      + if result { (old @readers).named(name).waiting_to_change[..] } else { [] }

  if not @store.reports.has(name) {
    @events.push(:no_open_report(name))
    return false
  }

  if not @store.allow(name, allowance) {
    @events.push(:allowance_refused(name, allowance, @store.reports[name].answer))
    return false
  }

  @events.push(:allowance_changed(name, allowance))
  @readers.make_due(name)
  release(edit @readers.named(name).waiting_to_change, edit @ready_lanes)
  true
}
