// Where each file is in a truck's folder.

pub const top_folder = ""
pub const kept_folder = "kept"

pub table TruckFile | path: Str            | folder: Str {
  list              | "list.txt"           | top_folder
  log               | "scans.log"          | top_folder
  instructions      | "instructions.txt"   | top_folder
  manifest          | "manifest.txt"       | top_folder
  kept_list         | "kept/list.txt"      | kept_folder
  kept_refused      | "kept/refused.txt"   | kept_folder
  kept_log          | "kept/scans.log"     | kept_folder
  kept_shipment     | "kept/shipment.json" | kept_folder
}
