// The rows that a student has recorded.
import fields
import ./figures { Tenths, measure_of, to_tenths }
import ./grid { Edge }
import ./pan { Dials }
import ./profile { Profile }
import ./world { Readings }

pub const most_rows = 100

// `heater` is in percent, and `jet_speed` is negative if the jet is clockwise. `counterclockwise`
// and `clockwise` count the eddies. `heat_to_pole` is what crossed the cap's `edge`. columns.stet
// says how each field is shown.
pub data Row {
  key number: Int,
  spin: Tenths,
  heater: Int,
  has_ridge: Bool,
  seconds: Int,
  jet_speed: Tenths?,
  jet_ring: Int?,
  waves: Int?,
  heat_to_pole: Tenths?,
  counterclockwise: Int,
  clockwise: Int,
  edge: Edge,
  profile: Profile,
}

pub Row is fields.Fields

fn Row.new(number: Int, dials: Dials, edge: Edge, readings: Readings) -> Row {
  Row {
    number,
    spin: to_tenths(measure_of(F64(dials.spin))),
    heater: (measure_of(F64(dials.heater)) * 100).to_int(:half_up),
    has_ridge: readings.has_ridge,
    seconds: readings.steady_seconds,
    jet_speed: readings.jet.map(jet => to_tenths(jet.wind)),
    jet_ring: readings.jet?.ring,
    waves: readings.waves,
    heat_to_pole: readings.meter.millions_a_second(edge),
    counterclockwise: readings.eddy_count(:counterclockwise),
    clockwise: readings.eddy_count(:clockwise),
    edge,
    profile: readings.profile,
  }
}

// `recorded` counts every row that there has been, so it's the number of the latest.
pub type Notebook { pub readonly rows: List<Row> = [], pub readonly recorded: Size = 0 }
  claim @rows.size <= 100
  // No two rows share a number.
  claim every row in @rows { 1 <= row.number <= @recorded }
  claim every later in 0..@rows.size {
    every earlier in 0..later { @rows[earlier].number < @rows[later].number }
  }
  // A row never changes, and its number is never given to another, even once it's removed.
  claim every method {
    @recorded >= old @recorded
      and every row in @rows { row.number > old @recorded or (old @rows).has(row) }
  }

pub fn Notebook.new() -> Notebook { Notebook {} }

pub fn Notebook.is_full(self) -> Bool { @rows.size == most_rows }

// Several presses may be waiting for one frame, so a full notebook can still be asked for a row.
pub fn Notebook.record(edit self, dials: Dials, edge: Edge, readings: Readings) {
  claim if old @rows.size == 100 {
    identical(self, old self)
  } else {
    @recorded == old @recorded + 1
      and @rows.size == old @rows.size + 1
      and @rows[..old @rows.size] == old @rows
      and @rows.last()?.number == @recorded
  }

  // A row's heat to the pole is for the edge that the row gives.
  claim every row in @rows[old @rows.size..] {
    row.edge == edge and row.heat_to_pole == readings.meter.millions_a_second(row.edge)
  }

  if @is_full() { return }
  @recorded += 1
  @rows.push(Row(@recorded, dials, edge, readings))
}

pub fn Notebook.remove(edit self, number: Int) {
  claim @rows == (old @rows).filter(row => row.number != number) and @recorded == old @recorded

  @rows.retain(row => row.number != number)
}
