// The notebook's columns, from which both the page's table and the CSV file are made.
import csv
import ./figures { Tenths, dash, text_of, whole_text_of }
import ./notebook { Row }

// Each is named for the field of a Row that the table sorts it by.
pub table Column   | label: Str                     | csv_heading: Str {
  number           | "Row"                          | "row"
  spin             | "Spin, rpm"                    | "spin_rpm"
  heater           | "Heater, %"                    | "heater_percent"
  has_ridge        | "Any ridge"                    | "ridge"
  seconds          | "Seconds"                      | "seconds"
  jet_speed        | "Jet, cells/s"                 | "jet_cells_per_second"
  jet_ring         | "Jet's ring"                   | "jet_ring"
  waves            | "Wave number"                  | "waves"
  heat_to_pole     | "Heat to the pole, millions/s" | "heat_to_pole_millions_per_second"
  counterclockwise | "Counterclockwise eddies"      | "counterclockwise_eddies"
  clockwise        | "Clockwise eddies"             | "clockwise_eddies"
  edge             | "Cap's edge, cells"            | "cap_edge_cells"
}

// What a cell holds. A count is never negative, and is written without commas. `absent` is for
// weather that the pan doesn't have, and `unknown` is for what hasn't been measured yet.
type Figure = count(Int) | whole(Int) | tenths(Tenths) | yes_or_no(Bool) | absent | unknown

fn Column.figure_in(self, row: Row) -> Figure {
  match self {
    :number => :count(row.number)
    :spin => spin_figure(row.spin)
    :heater => :count(row.heater)
    :has_ridge => :yes_or_no(row.has_ridge)
    :seconds => :count(row.seconds)
    :jet_speed => if row.jet_speed is some(speed) { :tenths(speed) } else { :absent }
    :jet_ring => if row.jet_ring is some(ring) { :count(ring) } else { :absent }
    :waves => if row.waves is some(waves) { :count(waves) } else { :absent }
    :heat_to_pole => if row.heat_to_pole is some(heat) { :tenths(heat) } else { :unknown }
    :counterclockwise => :count(row.counterclockwise)
    :clockwise => :count(row.clockwise)
    :edge => :count(row.edge)
  }
}

// A spin is set, and not measured, so a whole one has no ".0" to suggest a precision.
fn spin_figure(spin: Tenths) -> Figure {
  if spin.units % 10 == 0 { :whole(spin.units / 10) } else { :tenths(spin) }
}

// A cell of the page's table.
pub fn Column.text_in(self, row: Row) -> Text {
  match @figure_in(row) {
    :count(count) => "{count}"
    :whole(number) => whole_text_of(number)
    :tenths(tenths) => text_of(tenths)
    :yes_or_no(is_so) => if is_so { "yes" } else { "no" }
    :absent => "none"
    :unknown => dash
  }
}

// A field of the CSV file, which is a plain number or else empty.
fn Column.field_in(self, row: Row) -> Text {
  match @figure_in(row) {
    :count(number) | :whole(number) => "{number}"
    :tenths(tenths) => "{tenths}"
    :yes_or_no(is_so) => if is_so { "1" } else { "0" }
    :absent | :unknown => ""
  }
}

pub fn csv_of(rows: [Row]) -> Text {
  var file = csv.Writer.for_programs(',')
  file.write_row(Column.all.map(column => "{column.csv_heading}"))
  for row in rows {
    file.write_row(Column.all.map(column => column.field_in(row)))
  }

  file.take_text()
}
