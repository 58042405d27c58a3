test "scans count in the order of the log" {
  progress = replay("LOAD A\r\nLOAD B\n\n# tea break\nUNLOAD B\nLOAD C\n")
  expect progress.trailer.line == ["A", "C"] and progress.trailer.set_aside.keys() == ["B"]
  expect progress.doubt is none
}

test "a line doesn't count until it ends" {
  line = "LOAD P12\r\n"
  expect replay("LOAD A\n{line[..each(0..line.size)]}") == replay("LOAD A\n")
}

test "a line that isn't a scan raises a doubt, and later scans still count" {
  line = each("LOAD", "LOAD BLOAD C", "UNLOAD A B", "load B", "LOAD B\u{0}", "TRAILER B B")
  progress = replay("LOAD A\n{line}\nLOAD D\n")
  expect progress.doubt == :garbled(2) and progress.trailer.line == ["A", "D"]
}

test "a scan that runs on from any part of another scan raises a doubt" {
  samples = [
    "LOAD C", "UNLOAD B", "TRAILER D", "TRAILER A B", "TRAILER E F G", "SEAL S7", "UNSEAL S7",
    "DEPART S7",
  ]

  for first in samples {
    for second in samples {
      for size in 1..=first.size + 1 {
        line = "{first} "[..size] + second

        // Nothing can tell "UN" and "LOAD C", or "UN" and "SEAL S7", from one scan.
        doubt: Doubt? = match line {
          "UNLOAD C" => :never_loaded(3, "C")
          "UNSEAL S7" => none
          else => :garbled(3)
        }

        expect replay("LOAD A\nLOAD B\n{line}\n").doubt == doubt
      }
    }
  }
}

test "a scan of a seal that runs on from a comment or a TRAILER line raises a doubt" {
  line = each("#", "# tea", "# tea ", "TRAILER ", "TRAILER A B") + each("SEAL", "UNSEAL", "DEPART")
  expect replay("LOAD A\n{line} S7\n").doubt == :garbled(2)
}

test "a # inside a word is part of it" {
  expect replay("TRAILER A B# ok\n# teaLOAD C# back\n") == replay("LOAD A\nLOAD B#\nLOAD ok\n")
}

// Any bytes become an ID, which may end like a keyword.
fn id_from(junk: Str) -> Text { "P{junk.percent_encode()}" }

fn Scan.written(self) -> Text {
  match self {
    :load(junk) => "LOAD {id_from(junk)}"
    :unload(junk) => "UNLOAD {id_from(junk)}"
    :seal(junk) => "SEAL {id_from(junk)}"
    :unseal(junk) => "UNSEAL {id_from(junk)}"
    :depart(junk) => "DEPART {id_from(junk)}"
    :stocktake(found) => "TRAILER" + found.map(junk => " {id_from(junk)}").join("")
  }
}

test "any scan that runs on from any comment raises a doubt" (remark: List<u8>, scan: Scan) {
  comment = concat([each("#", " \t#"), remark.filter(byte => byte != '\n')])
  line = each("{scan.written()}\n", " {scan.written()} \r\n".replace(" ", " \t"))
  progress = replay(concat(["LOAD A\n", comment, line, "LOAD C\n"]))
  expect progress.doubt == :garbled(2) and progress.trailer.line == ["A", "C"]
}

expect replay("LOAD A\nLOAD B\nLOAD A\n").doubt == :already_inside(3, "A")
expect replay("LOAD A\nUNLOAD B\n").doubt == :never_loaded(2, "B")

test "a stocktake settles a doubt" {
  progress = replay("LOAD A\nLOAD B\nLOAD C\nLOAD A\nTRAILER B A\nLOAD D\n")
  expect progress.trailer.line == ["B", "A", "D"] and progress.trailer.set_aside.keys() == ["C"]
  expect progress.doubt is none
}

expect replay("LOAD A\n???\nTRAILER\n") == replay("LOAD A\nUNLOAD A\n")

test "a pallet whose ID ends like a keyword can still be loaded and counted" {
  log = each("TRAILER PAYLOAD\nLOAD XTRAILER\nLOAD B\n", "LOAD PAYLOAD\nLOAD XTRAILER\nLOAD B\n")
  expect replay(log).doubt is none and replay(log).trailer.line == ["PAYLOAD", "XTRAILER", "B"]
  expect replay("TRAILER PAYLOAD LOAD1 TRAILER2\n").doubt is none
  expect replay("TRAILER XSEAL XDEPART SEAL1 DEPART\n").doubt is none
}

// B is at the door, and C is set aside. The next line is the sixth.
const sealed = "LOAD A\nLOAD B\nLOAD C\nUNLOAD C\nSEAL S7\n"

test "a seal stays on through a scan that changes nothing inside" {
  (line, doubt): (Str, Doubt?) = each(
    ("SEAL S7", none),
    ("LOAD B", none),
    ("UNLOAD C", none),
    ("LOAD A", :already_inside(6, "A")),
    ("UNLOAD Z", :never_loaded(6, "Z")),
    ("TRAILER A A", :garbled(6)),
    ("UNSEAL S7 now", :garbled(6)),
    ("SEAL #7", :garbled(6)),
    ("SEAL s7", :wrong_seal(6)),
    ("UNSEAL S8", :wrong_seal(6)),
    ("DEPART S8", :wrong_seal(6)),
  )

  expect replay("{sealed}{line}\n") == Progress { ..replay(sealed), doubt, seal: "S7" }
}

test "a pallet that goes in or out, or a stocktake, takes the seal off" {
  line = each("LOAD C", "LOAD D", "UNLOAD A", "UNLOAD B", "TRAILER A B", "TRAILER B A", "TRAILER")
  expect replay("{sealed}\n{line}\n") == replay("{sealed}UNSEAL S7\n{line}\n")
  expect replay("{sealed}{line}\n").seal is none
}

expect replay("LOAD A\nUNSEAL S7\n") == replay("LOAD A\n")

test "a seal goes on and comes off during a doubt, and doesn't end it" {
  progress = replay("???\nSEAL S7\nUNSEAL S7\nSEAL S8\n")
  expect progress.seal == "S8" and progress.doubt == :garbled(1)
}

expect replay("LOAD A\nDEPART S7\n") == Progress { ..replay("LOAD A\n"), doubt: :wrong_seal(2) }

test "no scan counts after a departure" (later: List<Scan>) {
  log = "{sealed}DEPART S7\n" + later.map(scan => "{scan.written()}\n").join("")
  expect replay(log).departure?.line_number == 6
  expect Progress { ..replay(log), departure: none } == replay(sealed)
}

test "a later line is noticed unless it's blank, a skipped comment or the same DEPART" {
  (line, is_noticed) = if each(false, true) {
    (each("LOAD B\n", "DEPART S8\n", "SEAL S7\n", "???\nDEPART S7\n", "# teaDEPART S7\n"), true)
  } else {
    (each(" \n", "# left on time\n", " DEPART\tS7\r\n", "UNLOAD B"), false)
  }

  expect replay("{sealed}\nDEPART S7\n{line}").departure
    == Departure { line_number: 7, has_later_scans: is_noticed }
}
