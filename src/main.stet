// loadwatch FOLDER [--once]
//
// Follows FOLDER/list.txt and FOLDER/scans.log, and keeps the moves that are left in
// FOLDER/instructions.txt.
import cli
import io
import sockets
import tasks
import unix
import ./truck { Truck }
import ./watcher

// Tells a forklift driver how to catch up with a truck's latest loading list.
data Options {
  folder: cli.File,  // has list.txt and scans.log, and gets instructions.txt
  once: Bool,        // write the instructions and exit, without watching
}

Options is cli.Cli { folder as "FOLDER" }

const stop_signals: List<unix.SignalKind> = [:int, :term, :hup, :quit, :xcpu]
const shutdown_grace = 5s

// No other code can get round the claims in truck.stet. Every file is replaced whole, and durably.
claim never uses files except [files.read, Truck.open, Truck.refresh, Truck.withdraw]
claim before io.Folder.save(durable: is_durable) { is_durable }

// A write to standard error can wait forever, so none is made while the driver relies on this run.
claim never uses Log except [cli.report, Truck.open, io.report]
claim before io.report(_) { Truck.open failed _ or last Truck.withdraw returned _ }

fn run(options: Options) -> u8 {
  // A run that has the folder tries to withdraw its instructions, unless it's a good `--once`.
  claim Truck.open failed _ or Truck.withdraw called or (options.once and Truck.refresh returned _)

  opened = Truck.open(options.folder.path()) catch io.Error { reason: :busy, .. } {
    return io.report(1, "loadwatch: another loadwatch is using {options.folder}")
  }

  (if options.once { opened.refresh() } else { watcher.run(opened) }) catch e {
    sign_off(opened)
    fail e
  }

  if not options.once { sign_off(opened) }
  0
}

fn sign_off(opened: Truck) {
  as_cleanup(() => opened.withdraw()) catch e {
    Log.line("loadwatch: the instructions may be out of date: {e}")
  }
}

fn main() -> u8 {
  options = cli.read<Options>("loadwatch") catch e { return cli.report(e) }
  (exit_code, received) = sockets.until_signal(stop_signals, shutdown_grace, () => {
    // A signal also makes file calls fail, which isn't worth reporting.
    run(options) catch e {
      if tasks.is_canceled() { 1 } else { io.report(1, "loadwatch: {e}") }
    }
  })

  if received is some(signal) { Signals.exit_with_signal(signal) }
  exit_code
}
