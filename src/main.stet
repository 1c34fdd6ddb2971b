// The command line.
import cli
import io
import sockets
import ./archive
import ./bench
import ./logger
import ./piece_files
import ./policy { Policy }
import ./retirement
import ./roster
import ./sealer
import ./simulator
import ./status
import ./tidying
import ./triggers

// Pieces, triggers and retirements are removed only by the functions whose claims say when they may
// be.
claim never uses piece_files.discard except [tidying.tidy]
claim never uses triggers.remove except [archive.Turn.publish]
claim never uses triggers.disarm except [logger.try_to_leave]
claim never uses retirement.bring_back except [roster.enroll]

// Only a logger's start removes what its last run left half saved. It has the logger's lock by
// then, though no claim says so.
claim never uses piece_files.remove_unfinished except [roster.enroll]

// Besides those, `forget_gone_triggers` removes a retirement's notes of triggers that are gone, and
// a sealing removes an abandoned draft. No claim says when they may, so that's only tested too.
claim never uses io.Folder.remove except [
  piece_files.discard,
  piece_files.remove_unfinished,
  retirement.forget_gone_triggers,
  retirement.bring_back,
  triggers.remove,
  triggers.disarm,
]

claim never uses io.Folder.remove_tree except [archive.Turn.seal]
claim never uses io.remove
claim never uses io.remove_tree

// Saves every logger's recent history when any of them sees a fault.
type Command =
  | init(bench: cli.File, Policy)  // make the folder that the loggers share
  | log(bench: cli.File, name: roster.Name, logger.Options)  // log the lines of standard input
  | retire(bench: cli.File, name: roster.Name)  // stop expecting a logger that has left the bench
  | trigger(bench: cli.File, Raise)  // ask every logger to save the time around a fault
  | seal(bench: cli.File)  // finish the open incidents, if no logger is left to do it
  | status(bench: cli.File)  // list the loggers and the incidents
  | simulate(instrument: simulator.Instrument, simulator.Options)  // print made-up readings

data Raise {
  reason: Text = "",  // what went wrong
  at: FaultTime?,     // when it did, if that's not now
}

// It's kept as a file's time, and a disk silently clamps one that's outside its range.
type FaultTime = Moment
  where Moment.epoch() <= it < start_of_2400, "must be in the years 1970 to 2399, in UTC"

const start_of_2400 = Moment.from_seconds(13_569_465_600)

Command is cli.Cli
Raise is cli.Cli

fn run(command: Command) {
  match command {
    :init(top, policy) => bench.create(top.path(), policy)
    :log(top, name, options) =>
      bench.with_open(top.path(), opened => logger.run(opened, name, options))
    :retire(top, name) => bench.with_open(top.path(), opened => retirement.retire(opened, name))
    :trigger(top, options) => {
      at = options.at else Clock.now()
      bench.with_open(top.path(), opened => {
        triggers.Source("manual").raise(opened, at, options.reason)
        triggers.sync(opened)
      })
    }
    :seal(top) => bench.with_open(top.path(), opened => sealer.seal_begun(opened))
    :status(top) => bench.with_open(top.path(), opened => io.write_stdout(status.describe(opened)))
    :simulate(instrument, options) => simulator.run(instrument, options)
  }
}

fn main() -> u8 {
  command = cli.read<Command>("moment") catch e { return cli.report(e) }

  // A signal cancels the work, and a logger then hands over what it has.
  (exit_code, received) = sockets.until_signal([:int, :term, :hup], 10s, () => {
    run(command) catch e { return io.report(1, "moment: {e}") }
    0
  })

  if received is some(signal) { Signals.exit_with_signal(signal) }
  exit_code
}
