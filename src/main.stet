// totals run STORE [SCRIPT]
// totals show STORE
import cli
import error
import io
import system
import ./engine { Engine }
import ./events { Event }
import ./journal { Journal }
import ./scripts { Script }
import ./steps { Mistake }

// Keeps a store's sales, and reports their totals within a stated error while baskets are open.
type Command =
  // run a script of baskets and reports, or standard input
  | run(store: cli.File, script: cli.File?)
  | show(store: cli.File)  // print the committed sales of each item

Command is cli.Cli

type Failure =
  | mistake(line_number: Int, Mistake)
  | cant_read(io.Error)
  | cant_open(error.Error)
  | cant_save(error.Error)
  | cant_seal(io.Error)
  | cant_print(io.Error)

// `unpublished` is what has happened in the engine but hasn't been saved or printed yet.
type Session { engine: Engine, journal: Journal, unpublished: List<Event> = [] }

// Saves, and only then prints, so that no line tells of a sale that a power cut could undo. That
// goes for a report's line too, since its lower bound counts the sales before it.
fn Session.publish(edit self) {
  claim never uses Stdout except [print]
  claim before print(_) {
    any Journal.save(_, saved, _) returned _ { identical(saved, (old @unpublished)[..]) }
  }

  happened = replace(edit @unpublished, [])
  @journal.save(happened, @engine) catch e { fail Failure.cant_save(e) }
  print(happened.map(event => events.describe(event)))
  warn(happened.flat_map(event => events.warnings(event)))
}

// Unlike output, these may be lost without stopping the run.
fn warn(lines: [Text]) {
  if not lines.is_empty() { io.print_error(lines.join("\n")) }
}

fn print(lines: [Text]) {
  if lines.is_empty() { return }
  io.write_stdout(lines.join("\n") + "\n") catch e { fail Failure.cant_print(e) }
}

// Runs the input's lines until its end, or returns the failure that stopped it sooner.
fn Session.follow(edit self, edit script: Script, take input: io.Reader) -> Failure? {
  var line_number = 0
  loop {
    // The lines that have already arrived share one sync, but no answer waits for more input.
    if not input.buffered().has('\n') { @publish() }

    line = try (input.read_line() catch e { return :cant_read(e) })
    line_number += 1
    step = script.accept(line) catch mistake { return :mistake(line_number, mistake) }
    if take step is some(accepted) { @unpublished.append(@engine.submit(accepted)) }
  }
}

fn run(folder: Path, script_file: Path?, checkpoint_bytes: Int) {
  // Nothing is printed except by `publish`, which saves first.
  claim never uses Stdout except [Session.publish]

  input = io.reader_or_stdin(script_file) catch e { fail Failure.cant_read(e) }
  (log, loaded) = journal.open(folder, checkpoint_bytes) catch e { fail Failure.cant_open(e) }
  var session = Session { engine: loaded, journal: log }, script = Script()
  stopped_by = session.follow(edit script, input)

  // Even after a mistake, the steps that came before it and are still waiting get their turn.
  for step in take script.closing_steps() {
    session.unpublished.append(session.engine.submit(step))
  }

  session.publish()
  session.journal.seal(session.engine.sale_count) catch e {
    if stopped_by is some(failure) { _ = report_failure(failure) }
    fail Failure.cant_seal(e)
  }

  if take stopped_by is some(failure) { fail failure }
}

fn show(folder: Path) {
  saved = journal.read(folder) catch e { fail Failure.cant_open(e) }
  print(events.describe_sales(saved.sale_count, saved.store.committed_tallies()))
}

fn report_failure(failure: Failure) -> u8 {
  match failure {
    :mistake(line_number, mistake) => io.report(1, "totals: line {line_number}: {mistake.message}")
    :cant_read(e) => io.report(2, "totals: can't read the script: {e}")
    :cant_open(e) if e.cause is :missing => io.report(2, "totals: there's no store in that folder")
    :cant_open(e) if e.cause is :busy => io.report(2, "totals: another run has the store open")
    :cant_open(e) => {
      io.report(2, "totals: can't open the store: {system.unquoted_line(e.operator_message())}")
    }
    :cant_save(e) => {
      outcome: LogLine = if e.had_no_effect() { "weren't saved" } else { "may or may not be saved" }
      reason = system.unquoted_line(e.operator_message())
      io.report(3, "totals: the sales after the last one printed {outcome}: {reason}")
    }
    :cant_seal(e) => io.report(3, "totals: every sale printed was saved, but not sealed: {e}")
    :cant_print(e) => io.report(4, "totals: output was lost, and may have told of saved sales: {e}")
  }
}

fn obey_command(checkpoint_bytes: Int) -> u8 {
  command = cli.read<Command>("totals") catch e { return cli.report(e) }
  match command {
    :run(store, script) => run(store.path(), script?.path(), checkpoint_bytes)
    :show(store) => show(store.path())
  } catch failure {
    return report_failure(failure)
  }

  0
}

fn main() -> u8 { obey_command(journal.usual_checkpoint_bytes) }
