// Decides what goes in the instructions and the manifest, and when. All that they depend on is in
// kept/ first.
import io
import tasks
import ./instructions { LogState, Situation }
import ./kept
import ./layout { TruckFile }
import ./list_file { follow_list, read_list_file }
import ./lists { LoadingList }
import ./log_file { follow_log }
import ./obstacles { Unreadable, is_hold_up }
import ./scans { Departure }
import ./shipment { Shipment }
import ./syntax
import ./timing
import ./truck { Truck }

// Refreshes, and starts over while another program holds that up, so that nothing is published from
// what was read before the wait. Fails if it's still held up after `patience`.
pub fn refresh_when_free(truck: Truck, patience: Duration) {
  deadline = Clock.monotonic() + patience
  loop {
    return refresh(truck) catch io.Error(e) {
      if is_hold_up(e)
          and Clock.monotonic() < deadline
          and tasks.sleep(timing.retry_pause) is :woke {
        continue
      }

      fail e
    }
  }
}

// Brings the instruction file and any manifest up to date. It starts from the disk each time, so
// the first call after a crash is like any other.
pub fn refresh(truck: Truck) {
  // Until the truck leaves, the driver is told just what follows from the list in force and the
  // scans that count, and only after both have been kept. There's no manifest.
  claim before Truck.publish(_, file, text) {
    is_about_shipment(file, text)
      or (file == :instructions
        and kept.read_shipment returned none
        and any follow_list(_) returned (in_force, problem) {
          any follow_log(_) returned (log, state) {
            progress = scans.replay(log)
            progress.departure is none
              and text
                == Situation {
                  list: in_force,
                  list_problem: problem,
                  progress,
                  log_state: state,
                }.instructions()
          }
        })
  }

  // What left is recorded once, from that list and those scans, and no list counts after it.
  claim before follow_list(_) { kept.read_shipment returned none }
  claim before Truck.save(_, to) { to != :kept_shipment or kept.read_shipment returned none }
  claim before kept.save_shipment(_, shipped) {
    kept.read_shipment returned none and any follow_list(_) returned (in_force, problem) {
      any follow_log(_) returned (log, _) {
        scans.replay(log).departure is not none
          and shipped == Shipment.new(in_force, problem, scans.replay(log))
      }
    }
  }

  // No planner's change is left behind in silence. A record that doesn't say why list.txt was
  // ignored has just the revision and the pallets that were read from it.
  claim before kept.save_shipment(_, shipped) {
    shipped.list_problem is not none or any read_list_file(_) returned contents {
      any list: LoadingList {
        lists.spell_out(syntax.lines(contents), list)
          and shipped.heading.revision == list.revision
          and shipped.order == list.order
      }
    }
  }

  // A list that was saved before the departure was logged is there to be found.
  claim before follow_list(_) { follow_log returned _ }

  // The instructions are brought up to date unless one of these steps fails.
  claim if succeeds { Truck.publish(_, :instructions, _) returned _ }
  claim if fails {
    follow_list failed _
      or follow_log failed _
      or kept.read_shipment failed _
      or kept.save_shipment failed _
      or announce failed _
      or Truck.publish failed _
  }

  // No file is reached in any other way, which the claims above wouldn't see.
  claim never uses files except [
    follow_list,
    follow_log,
    kept.read_shipment,
    kept.save_shipment,
    announce,
    Truck.publish,
  ]

  // The log is read first, so that a list which was saved before a departure is found with it.
  (counted, log_state) = follow_log(truck)
  progress = scans.replay(counted)
  if kept.read_shipment(truck) is some(shipment) {
    return announce(truck, shipment, progress.departure, log_state)
  }

  (list, list_problem) = follow_list(truck)
  if progress.departure is none {
    situation = Situation { list, list_problem, progress, log_state }
    return truck.publish(:instructions, situation.instructions())
  }

  shipment = Shipment.new(list, list_problem, progress)
  kept.save_shipment(truck, shipment)
  announce(truck, shipment, progress.departure, log_state)
}

// The text is the recorded shipment's manifest, or its instructions once the manifest is there.
spec fn is_about_shipment(file: TruckFile, text: Str) -> Bool {
  any kept.save_shipment(_, shipped) returned _ { tells_of(shipped, file, text) }
    or any kept.read_shipment(_) returned some(shipped) { tells_of(shipped, file, text) }
}

spec fn tells_of(shipment: Shipment, file: TruckFile, text: Str) -> Bool {
  if file == :manifest {
    any Shipment.manifest(of) returned manifest { of == shipment and text == manifest }
  } else {
    file == :instructions
      and Truck.publish(_, :manifest, _) returned _
      and any Shipment.instructions(of, _, _) returned told { of == shipment and text == told }
  }
}

// Says that the truck has left, once the manifest is there to say with what.
fn announce(truck: Truck, shipment: Shipment, logged: Departure?, log_state: LogState) {
  claim before Truck.remove(_, file) { file == :manifest }
  claim never uses files except [files.read, Truck.remove, Truck.publish]

  // A link can't be the record, and nothing is written through one.
  if truck.is_link(:manifest) { truck.remove(:manifest) }
  truck.publish(:manifest, shipment.manifest())

  is_list_ignored = (not shipment.is_list(read_list_file(truck))) catch Unreadable(_) { true }
  truck.publish(:instructions, shipment.instructions(is_list_ignored, logged, log_state))
}

// Takes back instructions that can't be kept up to date. A full disk has no room for the notice,
// and a slow one or a lease holds it up, but they all let the file be removed at once.
pub fn withdraw(truck: Truck) {
  claim before Truck.publish(_, file, text) {
    file == :instructions and text == instructions.withdrawn
  }

  claim before Truck.remove(_, file) { file == :instructions }
  claim if succeeds { Truck.publish returned _ or Truck.remove returned _ }
  claim never uses files except [Truck.publish, Truck.remove]

  publish_notice(truck, timing.notice_wait) catch e {
    is_out_of_time = is_hold_up(e) or e.reason is :canceled
    if not is_out_of_time { return truck.remove(:instructions) }

    // The driver is safe once it's gone. The second try makes that durable, if there's time.
    truck.remove(:instructions, durable: false)
    publish_notice(truck, timing.second_notice_wait) catch _ {}
  }
}

fn publish_notice(truck: Truck, limit: Duration) {
  tasks.limit_waits(limit, () => truck.publish(:instructions, instructions.withdrawn))
}
