// loadwatch FOLDER
//
// Compares FOLDER/list.txt with FOLDER/scans.log, and writes the moves that are left to
// FOLDER/instructions.txt.
import cli
import io
import ./truck { Truck }

// Tells a forklift driver how to catch up with a truck's latest loading list.
data Options {
  folder: cli.File,  // has list.txt and scans.log, and gets instructions.txt
}

Options is cli.Cli { folder as "FOLDER" }

fn main() -> u8 {
  options = cli.read<Options>("loadwatch") catch e { return cli.report(e) }
  Truck.open(options.folder.path()).refresh() catch e { return io.report(1, "loadwatch: {e}") }
  0
}
