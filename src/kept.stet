// A truck's kept/, which is what outlasts a restart: copies of the list in force, a refused list
// and the scans that were counted, and the record of what left.
import json
import ./layout { TruckFile }
import ./lists { LoadingList }
import ./shipment { Shipment }
import ./syntax
import ./truck { Truck }

// What's in kept/ isn't a list that this program could have put there.
pub data DamagedCopy { refusal: lists.Refusal }

pub DamagedCopy is Shown {
  fn text(self) -> LogLine {
    "kept/list.txt is damaged, as {@refusal}. Remove it to start again from list.txt"
  }
}

pub data DamagedShipment { error: json.Error }

pub DamagedShipment is Shown {
  fn text(self) -> LogLine { "kept/shipment.json is damaged: {@error}" }
}

pub fn read_list(truck: Truck) -> LoadingList? {
  claim if succeeds {
    any Truck.read_if_present(_, from) returned contents {
      from == :kept_list
        and (contents is none) == (result is none)
        and (if contents is some(kept) and result is some(list) {
          lists.spell_out(syntax.lines(kept), list)
        })
    }
  }

  contents = try truck.read_if_present(:kept_list)
  lists.parse(contents) catch refusal { fail DamagedCopy { refusal } }
}

pub fn save_list(truck: Truck, contents: [u8]) {
  claim if succeeds { Truck.save(_, :kept_list, contents) returned _ }

  truck.save(:kept_list, contents)
}

// This is empty if no refused file is remembered.
pub fn read_refused(truck: Truck) -> List<u8> {
  claim if succeeds { was_read(:kept_refused, result) }

  truck.read_if_present(:kept_refused) else []
}

pub fn remember_refused(truck: Truck, contents: [u8]) {
  claim if succeeds { Truck.save(_, :kept_refused, contents) returned _ }

  truck.save(:kept_refused, contents)
}

pub fn forget_refused(truck: Truck) {
  claim if succeeds { Truck.save(_, :kept_refused, []) returned _ }

  truck.save(:kept_refused, [])
}

pub fn read_log(truck: Truck) -> List<u8> {
  claim if succeeds { was_read(:kept_log, result) }

  truck.read_if_present(:kept_log) else []
}

pub fn save_log(truck: Truck, scans: [u8]) {
  claim if succeeds { Truck.save(_, :kept_log, scans) returned _ }

  truck.save(:kept_log, scans)
}

pub fn read_shipment(truck: Truck) -> Shipment? {
  claim if succeeds {
    any Truck.read_if_present(_, from) returned contents {
      from == :kept_shipment
        and (contents is none) == (result is none)
        and (if contents is some(kept) and result is some(shipment) {
          json.decode_saved<Shipment>(kept) returned shipment
        })
    }
  }

  contents = try truck.read_if_present(:kept_shipment)
  json.decode_saved<Shipment>(contents) catch error { fail DamagedShipment { error } }
}

pub fn save_shipment(truck: Truck, shipment: Shipment) {
  claim if succeeds {
    Truck.save(_, :kept_shipment, json.encode(shipment).bytes) returned _
  }

  truck.save(:kept_shipment, json.encode(shipment))
}

// A missing file counts as empty.
spec fn was_read(file: TruckFile, contents: [u8]) -> Bool {
  any Truck.read_if_present(_, from) returned found { from == file and contents == (found else []) }
}
