// loadwatch FOLDER [--once]
//
// Follows FOLDER/list.txt and FOLDER/scans.log, and keeps the moves that are left in
// FOLDER/instructions.txt. What left in the truck goes in FOLDER/manifest.txt.
import cli
import io
import sockets
import tasks
import unix
import ./lock { InUse }
import ./outbox { Outbox }
import ./refresh { refresh, refresh_when_free, withdraw }
import ./timing
import ./truck { Truck }
import ./watcher

// Tells a forklift driver how to catch up with a truck's latest loading list.
data Options {
  folder: cli.File,  // has list.txt and scans.log, and gets instructions.txt and manifest.txt
  once: Bool,        // write the instructions and exit, without watching
}

Options is cli.Cli { folder as "FOLDER" }

const stop_signals: List<unix.SignalKind> = [:int, :term, :hup, :quit, :xcpu]

// No other code can get round the claims in refresh.stet. Every file is written by Truck.save.
claim never uses files except [files.read, Truck.open, refresh, withdraw]
claim never uses Disk.write_at except [Truck.save]

// A write to standard error can wait forever, so none is made while the driver relies on this run.
claim never uses Log except [cli.report, Truck.open, Outbox.send_what_fits, Outbox.send_all]

claim before Outbox.send_all(_) {
  Truck.open failed _
    or (last withdraw returned _ and after refresh returned _ { withdraw returned _ })
}

type Ending { exit_code: u8, leaves_instructions: Bool = false }

fn run(options: Options, edit messages: Outbox) -> Ending {
  // A run that has the folder tries to withdraw its instructions, unless it's a good `--once`.
  claim Truck.open failed _ or withdraw called or (options.once and refresh returned _)

  opened = Truck.open(options.folder.path()) catch e {
    match e {
      InUse(_) => messages.add("another loadwatch is using {options.folder}")
      io.Error(failure) => report_failure("{failure}", edit messages)
    }

    return Ending { exit_code: 1 }
  }

  {
    if options.once {
      refresh_when_free(opened, timing.once_patience)
    } else {
      watcher.run(opened, edit messages)
    }
  } catch e {
    ending = sign_off(opened, 1, edit messages)
    report_failure("{e}", edit messages)
    return ending
  }

  if options.once { return Ending { exit_code: 0, leaves_instructions: true } }
  sign_off(opened, 0, edit messages)
}

// A signal also makes file calls fail, which isn't worth reporting.
fn report_failure(failure: LogLine, edit messages: Outbox) {
  if not tasks.is_canceled() { messages.add(failure) }
}

fn sign_off(opened: Truck, exit_code: u8, edit messages: Outbox) -> Ending {
  as_cleanup(() => withdraw(opened)) catch e {
    messages.add("the instructions may be out of date: {e}")
    return Ending { exit_code, leaves_instructions: true }
  }

  Ending { exit_code }
}

fn main() -> u8 {
  options = cli.read<Options>("loadwatch") catch e { return cli.report(e) }
  var messages = Outbox.open()
  (ending, received) =
    sockets.until_signal(stop_signals, timing.shutdown_grace, () => run(options, edit messages))

  // Only another run can replace instructions that this one leaves, so no message may delay it.
  if ending.leaves_instructions or received is not none {
    messages.send_what_fits()
  } else {
    messages.send_all()
  }

  if received is some(signal) { Signals.exit_with_signal(signal) }
  ending.exit_code
}
