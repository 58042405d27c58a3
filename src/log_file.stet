// Follows scans.log, which may only grow.
import io
import ./instructions { LogState }
import ./kept
import ./obstacles { Unreadable, is_hold_up, reading }
import ./scans
import ./truck { Truck }

// Returns the lines that count. If the log has lost any, that doesn't mean that pallets came out.
pub fn follow_log(truck: Truck) -> (List<u8>, LogState) {
  // A scan that has been counted is never dropped, from the result or from the kept copy.
  claim if succeeds {
    any kept.read_log(_) returned earlier { result.0.starts_with(earlier) }
  }

  claim before Truck.save(_, _, saved) {
    any kept.read_log(_) returned earlier { saved.starts_with(earlier) }
  }

  // Every whole line of a log that has only grown counts. Any other log stops the driver.
  claim if succeeds {
    any kept.read_log(_) returned earlier {
      (read_log_file failed _ and result.0 == earlier and result.1 is :unreadable(_))
        or any read_log_file(_) returned found {
          match found {
            some(log) if scans.whole_lines(log).starts_with(earlier) => result.0
                == scans.whole_lines(log)
              and result.1 == if result.0 == log { :whole } else { :mid_line }
            some(_) => result.0 == earlier and result.1 == :rewritten
            none => result.0 == earlier and result.1 == :missing(had_scans: not earlier.is_empty())
          }
        }
    }
  }

  // What counts has been kept.
  claim if succeeds {
    counting = result.0
    kept.read_log returned counting or Truck.save(_, :kept_log, counting) returned _
  }

  // Only a hold-up or trouble with kept/ makes this fail.
  claim if fails {
    kept.read_log failed _
      or Truck.save failed _
      or any read_log_file(_) failed io.Error(e) { is_hold_up(e) }
  }

  // The kept copy is all that it writes.
  claim before Truck.save(_, to) { to == :kept_log }
  claim never uses files except [files.read, Truck.save]

  counted = kept.read_log(truck)
  found = read_log_file(truck) catch Unreadable(reason) { return (counted, :unreadable(reason)) }
  log = found else return (counted, :missing(had_scans: not counted.is_empty()))
  whole = scans.whole_lines(log)
  if not whole.starts_with(counted) { return (counted, :rewritten) }
  if whole.size > counted.size { kept.save_log(truck, whole) }
  (copy whole, if whole.size < log.size { :mid_line } else { :whole })
}

fn read_log_file(truck: Truck) -> List<u8>? {
  // A link to nothing isn't taken for a missing log, since the scans may be under another name.
  claim if succeeds {
    match result {
      some(log) => Truck.read_following_link(_, :log) returned log
      none => Truck.is_link(_, :log) returned false
        and Truck.read_following_link(_, :log) failed io.Error { reason: :missing, .. }
    }
  }

  claim if fails { Truck.is_link failed _ or Truck.read_following_link failed _ }

  reading(() => {
    if truck.is_link(:log) { return some(truck.read_following_link(:log)) }
    truck.read_following_link(:log) catch io.Error { reason: :missing, .. } { none }
  })
}
