// Compares a running watcher with the plain model, on generated steps.
import io
import server/scenarios { read_file, start_command, wait }
import ../model { Model, has_repeat }
import ./bay {
  add_scans, cut_power_and_reboot, instructions, look_time, manifest, save_partly, with_watcher,
}

table Pallet | id: Str {
  a          | "A"
  b          | "B"
  c          | "C"
  d          | "D"
}

type Seal = s7 | s8
type Pallets = List<Pallet> where it.size <= 4

type Step =
  | save(Pallets)
  | save_half(Pallets)
  | save_unnumbered(Pallets)
  | save_after_wrong_end(Pallets)
  | lose_list
  | load(Pallet)
  | unload(Pallet)
  | take_stock(Pallets)
  | finish_loading
  | seal(Seal)
  | unseal(Seal)
  | depart(Seal)
  | garble
  | comment
  | unload_after_unended_comment(Pallet)
  | cut_power

type Steps = List<Step> where it.size <= 12

fn ids(pallets: Pallets) -> List<Text> { pallets.map(pallet => copy pallet.id) }

fn list_text(revision: Int, pallets: Pallets) -> Text {
  "LIST {revision}\n{ids(pallets).join("\n")}\nEND {revision}"
}

// Takes the step in the model and on the machine, and gives the watcher time to look. `revision` is
// one that hasn't been used.
fn take_step(edit expected: Model, step: Step, revision: Int) {
  match step {
    :save(pallets) => {
      io.save("bay/list.txt", list_text(revision, pallets))
      wait(look_time)
      if not has_repeat(ids(pallets)) {
        (expected.revision, expected.order) = (revision, ids(pallets))
      }
    }
    :save_half(pallets) => {
      text = list_text(revision, pallets)
      save_partly(text[..text.size - "END {revision}".size])
      wait(look_time)
    }
    :save_unnumbered(pallets) => {
      io.save("bay/list.txt", list_text(expected.revision, pallets))
      wait(look_time)
    }
    :save_after_wrong_end(pallets) => {
      text = list_text(revision, pallets)
      io.save("bay/list.txt", text.replace("END {revision}", "END {revision + 1}"))
      wait(look_time)
      take_step(edit expected, :save(pallets), revision)
    }
    :lose_list => {
      io.remove("bay/list.txt")
      wait(look_time)
    }
    :load(pallet) => {
      add_scans("LOAD {pallet.id}")
      expected.load(pallet.id)
    }
    :unload(pallet) => {
      add_scans("UNLOAD {pallet.id}")
      expected.unload(pallet.id)
    }
    :take_stock(pallets) => {
      add_scans("TRAILER {ids(pallets).join(" ")}")
      expected.take_stock(ids(pallets))
    }
    :finish_loading => {
      add_scans("TRAILER {expected.order.join(" ")}")
      expected.take_stock(expected.order)
    }
    :seal(seal) => {
      add_scans("SEAL {seal.name}")
      expected.put_seal_on(seal.name)
    }
    :unseal(seal) => {
      add_scans("UNSEAL {seal.name}")
      expected.take_seal_off(seal.name)
    }
    :depart(seal) => {
      shown = instructions() else panic("there are always instructions")
      add_scans("DEPART {seal.name}")
      expected.depart(seal.name, shown)
    }
    :garble => {
      add_scans("1. UNLOAD A")
      expected.is_stopped = true
    }
    :comment => add_scans("# LOAD the rest later")
    :unload_after_unended_comment(pallet) => {
      add_scans("# tea break" + "UNLOAD {pallet.id}")
      expected.is_stopped = true
    }
    :cut_power => {
      cut_power_and_reboot()
      _ = start_command("bay")
      wait(look_time)
    }
  }
}

fn compare_with_model(steps: [Step]) {
  with_watcher(_ => {
    var expected = Model { revision: 1, order: ["A", "B", "C"], line: ["A", "B"] }
    for index, step in steps {
      var next = copy expected
      take_step(edit next, step, index + 2)
      if not expected.has_left { expected = next }
      text = instructions() else panic("there are always instructions")
      (top, some(body)) = text.cut_text("\n\n") else panic("a blank line ends the heading")
      heading = top.lines().filter(line => not line.starts_with("Note: ")).join("\n")
      expect "{heading}\n" == expected.heading()
      expect manifest() == expected.manifest()
      if expected.has_left {
        expect body == expected.gone()
      } else if expected.is_stopped {
        expect body.starts_with("STOP: line ") and body.lines().size == 1
      } else {
        expect body == expected.orders(read_file("bay/list.txt") else "")
      }
    }
  })
}

test "the watcher agrees with a plain model after every step" (steps: Steps) with scenarios {
  set_time_limit(120s)
  compare_with_model(steps)
}

test "the watcher agrees with the model through a departure" (before: Steps, after: Steps)
    with scenarios {
  set_time_limit(120s)
  leaving: List<Step> = [:seal(:s7), :depart(:s7)]
  compare_with_model(before + leaving + after)
}
