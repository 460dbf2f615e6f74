// Lays out the loads as a table.
import bitset { BitSet }
import unicode
import ./share { Loads }
import ./site { Site }

pub fn load_table(site: Site, failed: BitSet, loads: Loads) -> Text {
  var rows: List<List<Text>> = [["mast", "people", "map"]]
  for index, load in loads.by_mast {
    mast = index + 1
    rows.push(["{mast}", if failed.has(mast) { "failed" } else { "{load}" }, site.names[index]])
  }

  rows.push(["no service", "{loads.unserved}"])
  rows.push(["whole crowd", "{site.crowd}"])
  unicode.format_table(rows, [:left, :right])
}
