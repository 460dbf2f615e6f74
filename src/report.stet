// Lays out the loads as a table.
import bitset { BitSet }
import unicode
import ./capacity { Capacities }
import ./share { Loads }
import ./site { Site }

const widest_label = "whole crowd"

// A name with only these characters needs no escaping.
const plain = ascii_set_where(byte => byte is ' '..='~')

pub fn load_table(site: Site, failed: BitSet, loads: Loads) -> Text {
  if not site.names.all(name => not name.is_empty() and name.skip(0, plain) == name.size) {
    return general_table(site, failed, loads)
  }

  // No load is more than the whole crowd.
  people_width = max("{site.crowd}".size, "people".size)
  var text = ""
  text.reserve(64 * (site.names.size + 3))
  put_row(edit text, "mast", "people", people_width)
  text.add("  map\n")
  for index, load in loads.by_mast {
    mast = index + 1
    put_row(edit text, "{mast}", if failed.has(mast) { "failed" } else { "{load}" }, people_width)
    text.add("  {site.names[index]}\n")
  }

  for (label, people) in [("no service", loads.unserved), (widest_label, site.crowd)] {
    put_row(edit text, label, "{people}", people_width)
    text.push('\n')
  }

  text
}

fn put_row(edit text: Text, label: Str, people: Str, people_width: Size) {
  text.add(label)
  for _ in label.size + people.size..widest_label.size + 2 + people_width { text.push(' ') }
  text.add(people)
}

// This is right for any names, but it takes a tenth of a typical `loads`.
fn general_table(site: Site, failed: BitSet, loads: Loads) -> Text {
  var rows: List<List<Text>> = [["mast", "people", "map"]]
  for index, load in loads.by_mast {
    mast = index + 1
    rows.push(["{mast}", if failed.has(mast) { "failed" } else { "{load}" }, site.names[index]])
  }

  rows.push(["no service", "{loads.unserved}"])
  rows.push([widest_label, "{site.crowd}"])
  unicode.format_table(rows, [:left, :right])
}

// The table of loads, with each mast's capacity and how far it's over.
pub fn capacity_table(site: Site, failed: BitSet, loads: Loads, capacities: Capacities) -> Text {
  overs = capacities.overs(loads)
  var rows: List<List<Text>> = [["mast", "people", "capacity", "over", "map"]]
  for index, load in loads.by_mast {
    mast = index + 1
    people = if failed.has(mast) { "failed" } else { "{load}" }
    limit = if capacities.by_mast[index] is some(most) { "{most}" } else { "-" }
    rows.push(["{mast}", people, limit, "{overs[index]}", site.names[index]])
  }

  rows.push(["no service", "{loads.unserved}"])
  rows.push([widest_label, "{site.crowd}", "", "{overs.sum()}"])
  unicode.format_table(rows, [:left, :right, :right, :right])
}
