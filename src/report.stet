// Lays out the loads, and the worst outages, as tables.
import bitset { BitSet }
import unicode
import ./capacity { Capacities }
import ./mast { Mast }
import ./outlook { Outcome }
import ./share { Loads }

const widest_label = "whole crowd"

// A name with only these characters needs no escaping.
const printable = ascii_set_where(byte => byte is ' '..='~')

// With `capacities`, it also shows each mast's capacity and how far it's over.
pub fn load_table(names: [Text], failed: BitSet, loads: Loads, capacities: Capacities?) -> Text {
  if capacities is none and names.all(name => is_printable(name)) {
    quick_load_table(names, failed, loads)
  } else {
    plain_load_table(names, failed, loads, capacities)
  }
}

fn is_printable(name: Str) -> Bool { not name.is_empty() and name.skip(0, printable) == name.size }

// This is right for any table, but it takes a tenth of a typical `loads`.
fn plain_load_table(names: [Text], failed: BitSet, loads: Loads, capacities: Capacities?) -> Text {
  // Capacities bring two more columns, between the people and the map.
  has_limits = capacities is not none
  overs = capacities?.overs(loads) else []
  headings: List<Text> = if has_limits { ["capacity", "over"] } else { [] }
  totals: List<Text> = if has_limits { ["", "{overs.sum()}"] } else { [] }

  var rows: List<List<Text>> = [["mast", "people"] + headings + ["map"]]
  for index, load in loads.by_mast {
    mast = index + 1
    people = if failed.has(mast) { "failed" } else { "{load}" }
    if capacities is some(limits) {
      limit = if limits.by_mast[index] is some(most) { "{most}" } else { "-" }
      rows.push(["{mast}", people, limit, "{overs[index]}", names[index]])
    } else {
      rows.push(["{mast}", people, names[index]])
    }
  }

  rows.push(["no service", "{loads.unserved}"])
  rows.push([widest_label, "{loads.whole_crowd()}"] + totals)
  unicode.format_table(rows, [:left, :right] + List.filled(headings.size, :right))
}

// Gives the same text as `plain_load_table`, if there are no capacities and each name is printable.
fn quick_load_table(names: [Text], failed: BitSet, loads: Loads) -> Text {
  // No load is more than the whole crowd.
  crowd = loads.whole_crowd()
  people_width = max("{crowd}".size, "people".size)
  var text = ""
  text.reserve(64 * (names.size + 3))
  put_row(edit text, "mast", "people", people_width)
  text.add("  map\n")
  for index, load in loads.by_mast {
    mast = index + 1
    put_row(edit text, "{mast}", if failed.has(mast) { "failed" } else { "{load}" }, people_width)
    text.add("  {names[index]}\n")
  }

  for (label, people) in [("no service", loads.unserved), (widest_label, crowd)] {
    put_row(edit text, label, "{people}", people_width)
    text.push('\n')
  }

  text
}

fn put_row(edit text: Text, label: Str, people: Str, people_width: Size) {
  text.add(label)
  for _ in label.size + people.size..widest_label.size + 2 + people_width { text.push(' ') }
  text.add(people)
}

// Gives `add` the table a line at a time. Each row can name every mast of the site, so the last
// column is only worked out as it's needed.
pub fn outcome_table<E>(
  outcomes: [Outcome],
  overloaded: fn(Outcome) -> List<Mast>,
  add: fn([u8]) fails E,
) fails E {
  var rows: List<List<Text>> = [["down", "hurt", "no service", "over"]]
  for outcome in outcomes {
    down = mast_list(outcome.down.masts(), if_empty: "none")
    rows.push([down, "{outcome.hurt()}", "{outcome.unserved}", "{outcome.over}"])
  }

  for index, line in unicode.format_table(rows, [:left, :right, :right, :right]).lines() {
    last = if index == 0 {
      "overloaded"
    } else {
      mast_list(overloaded(outcomes[index - 1]), if_empty: "-")
    }

    add("{line}  {last}\n")
  }
}

fn mast_list(masts: [Mast], if_empty: Str) -> Text {
  if masts.is_empty() { if_empty } else { masts.map(mast => "{mast}").join(",") }
}
