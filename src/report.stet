// Lays out the loads, and the worst outages, as tables.
import bitset { BitSet }
import unicode
import ./capacity { Capacities }
import ./outlook { Outcome }
import ./ranking { Mast }
import ./share { Loads }

const widest_label = "whole crowd"

// A name with only these characters needs no escaping.
const plain = ascii_set_where(byte => byte is ' '..='~')

pub fn load_table(names: [Text], crowd: Size, failed: BitSet, loads: Loads) -> Text {
  if not names.all(name => not name.is_empty() and name.skip(0, plain) == name.size) {
    return general_table(names, crowd, failed, loads)
  }

  // No load is more than the whole crowd.
  people_width = max("{crowd}".size, "people".size)
  var text = ""
  text.reserve(64 * (names.size + 3))
  put_row(edit text, "mast", "people", people_width)
  text.add("  map\n")
  for index, load in loads.by_mast {
    mast = index + 1
    put_row(edit text, "{mast}", if failed.has(mast) { "failed" } else { "{load}" }, people_width)
    text.add("  {names[index]}\n")
  }

  for (label, people) in [("no service", loads.unserved), (widest_label, crowd)] {
    put_row(edit text, label, "{people}", people_width)
    text.push('\n')
  }

  text
}

fn put_row(edit text: Text, label: Str, people: Str, people_width: Size) {
  text.add(label)
  for _ in label.size + people.size..widest_label.size + 2 + people_width { text.push(' ') }
  text.add(people)
}

// This is right for any names, but it takes a tenth of a typical `loads`.
fn general_table(names: [Text], crowd: Size, failed: BitSet, loads: Loads) -> Text {
  var rows: List<List<Text>> = [["mast", "people", "map"]]
  for index, load in loads.by_mast {
    mast = index + 1
    rows.push(["{mast}", if failed.has(mast) { "failed" } else { "{load}" }, names[index]])
  }

  rows.push(["no service", "{loads.unserved}"])
  rows.push([widest_label, "{crowd}"])
  unicode.format_table(rows, [:left, :right])
}

// The table of loads, with each mast's capacity and how far it's over.
pub fn capacity_table(
  names: [Text],
  crowd: Size,
  failed: BitSet,
  loads: Loads,
  capacities: Capacities,
) -> Text {
  overs = capacities.overs(loads)
  var rows: List<List<Text>> = [["mast", "people", "capacity", "over", "map"]]
  for index, load in loads.by_mast {
    mast = index + 1
    people = if failed.has(mast) { "failed" } else { "{load}" }
    limit = if capacities.by_mast[index] is some(most) { "{most}" } else { "-" }
    rows.push(["{mast}", people, limit, "{overs[index]}", names[index]])
  }

  rows.push(["no service", "{loads.unserved}"])
  rows.push([widest_label, "{crowd}", "", "{overs.sum()}"])
  unicode.format_table(rows, [:left, :right, :right, :right])
}

// Gives `add` the table a line at a time. Each row can name every mast of the site, so the last
// column is only worked out as it's needed.
pub fn outcome_table<E>(
  outcomes: [Outcome],
  overloaded: fn(Outcome) -> List<Mast>,
  add: fn([u8]) fails E,
) fails E {
  var rows: List<List<Text>> = [["down", "hurt", "no service", "over"]]
  for outcome in outcomes {
    down = mast_list(outcome.down.masts(), if_empty: "none")
    rows.push([down, "{outcome.hurt()}", "{outcome.unserved}", "{outcome.over}"])
  }

  for index, line in unicode.format_table(rows, [:left, :right, :right, :right]).lines() {
    last = if index == 0 {
      "overloaded"
    } else {
      mast_list(overloaded(outcomes[index - 1]), if_empty: "-")
    }

    add("{line}  {last}\n")
  }
}

fn mast_list(masts: [Mast], if_empty: Str) -> Text {
  if masts.is_empty() { if_empty } else { masts.map(mast => "{mast}").join(",") }
}
