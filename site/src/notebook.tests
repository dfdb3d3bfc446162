import csv
import ./caps { RingLedgers }
import ./clock { ticks_per_second }
import ./columns { Column, csv_of }
import ./grid
import ./heatmeter { HeatMeter }
import ./profile { Jet, RingMeans }
import ./survey { Tally }
import ./water { Ledger }

// In its one second, 2,223.8 million has gone from ring 40 to ring 20.
fn timed_meter() -> HeatMeter {
  var carried_in = caps.zeros(), meter = HeatMeter(carried_in)
  (carried_in[20], carried_in[40]) = (2_223_800_000, -2_223_800_000)
  for _ in 0..ticks_per_second { meter.tick(carried_in) }
  meter
}

fn readings_at(steady_seconds: Int) -> Readings {
  Readings {
    tally: Tally {
      warm: 0,
      cold: 0,
      ledger: Ledger { at_start: 0 },
      warm_by_ring: caps.zeros(),
      rings: RingLedgers { at_start: caps.zeros() },
    },
    turnings: [:clockwise, :counterclockwise, :clockwise],
    grains_in_water: 0,
    in_bottles: [],
    profile: Profile {
      rings: List.filled(grid.ring_count, RingMeans { warmth: 1, top_wind: 2, bottom_wind: 3 }),
    },
    jet: Jet { ring: 29, wind: -23.46 },
    waves: none,
    meter: timed_meter(),
    has_ridge: true,
    steady_seconds,
  }
}

fn numbers(notebook: Notebook) -> List<Int> { notebook.rows.map(row => row.number) }

test "a row has each setting of the dials as the page words it" {
  k = each(0..21)
  row = Row(1, Dials { spin: F32(k) / 2 - 10, heater: F32(k) * 0.05 }, 36, readings_at(7))
  expect row.spin.units == 5 * k - 100 and row.heater == 5 * k
  expect (row.seconds, row.jet_speed, row.jet_ring) == (7, -23.5, 29)
  expect (row.counterclockwise, row.clockwise) == (1, 2)
}

test "a row's heat to the pole is for its own edge" {
  var notebook = Notebook()
  for edge in [Edge(20), 21, 40, 41] { notebook.record(Dials {}, edge, readings_at(1)) }
  expect notebook.rows.map(row => row.edge) == [20, 21, 40, 41]
  expect notebook.rows.map(row => row.heat_to_pole) == [0, 2223.8, 2223.8, 0]
}

test "the latest row's number isn't used again once it's removed" {
  var notebook = Notebook()
  for seconds in 0..3 { notebook.record(Dials {}, 36, readings_at(seconds)) }
  for number in [3, 1, 3] { notebook.remove(number) }
  notebook.record(Dials {}, 36, readings_at(9))
  expect notebook.rows.map(row => (row.number, row.seconds)) == [(2, 1), (4, 9)]
}

test "a full notebook takes no more rows until one is removed" {
  var notebook = Notebook()
  for seconds in 0..103 { notebook.record(Dials {}, 36, readings_at(seconds)) }
  expect notebook.is_full() and numbers(notebook) == List.filled_by(100, k => k + 1)
  notebook.remove(50)
  expect not notebook.is_full()
  notebook.record(Dials {}, 36, readings_at(0))
  expect notebook.is_full() and numbers(notebook).last() == 101
}

test "the CSV file has a header, plain signed numbers, and empty fields for what's missing" {
  var notebook = Notebook()
  expect csv_of(notebook.rows).lines().size == 1
  notebook.record(Dials { spin: -0.5, heater: 0 }, 36, readings_at(1200))
  missing = Readings {
    ..readings_at(0),
    jet: none,
    waves: 3,
    meter: HeatMeter(caps.zeros()),
    has_ridge: false,
  }

  notebook.record(Dials { spin: 10, heater: 1 }, 60, missing)
  expect csv_of(notebook.rows).lines()[1..]
    == ["1,-0.5,0,1,1200,-23.5,29,,2223.8,1,2,36", "2,10,100,0,0,,,3,,1,2,60"]
  expect csv.rows(csv_of(notebook.rows), ',').all(cells => cells.size == 12)
}

test "a row has one column for each of its fields but the profile, under that field's name" {
  // The first of these stands for the whole row.
  names = fields.inspect<Row>(Map())[1..].map(field => field.name)
  expect names.filter(name => not fields.is_within(name, "profile"))
    == Column.all.map(column => "{column.name}")
}

test "the table has a true minus sign, and commas in a measured figure but not in a count" {
  row = Row(1, Dials { spin: -10, heater: 0.05 }, 36, readings_at(1200))
  expect Column.all.map(column => column.text_in(row))
    == ["1", "−10", "5", "yes", "1200", "−23.5", "29", "none", "2,223.8", "1", "2", "36"]
}
