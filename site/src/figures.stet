// The numbers that the instruments give. They're decimals, so a rule can be exact about a tie or a
// limit.

// A measurement is kept far more finely than it's shown.
pub type Measure = Decimal(4)
pub type Tenths = Decimal(1)

pub fn measure_of(number: F64) -> Measure {
  Measure.from_float(number, :half_up) else panic("a measurement isn't a number")
}

pub fn to_tenths(measure: Measure) -> Tenths {
  Tenths.from_decimal(measure, :half_up) else panic("rounding can't make it too large")
}

// The position of the greatest, or of the first if several tie.
pub fn first_greatest(measures: [Measure]) -> Size {
  require not measures.is_empty()
  claim result < measures.size
  claim every k, other in measures {
    if k < result { other < measures[result] } else { other <= measures[result] }
  }

  var best = 0
  for k, measure in measures {
    if measure > measures[best] { best = k }
  }

  best
}

// These write a figure for the page, with commas and a true minus sign.

pub fn text_of(figure: Tenths) -> Text {
  size = figure.units.abs()
  "{minus_for(figure.units)}{(size / 10).with_commas()}.{size % 10}"
}

pub fn whole_text_of(number: Int) -> Text { "{minus_for(number)}{number.abs().with_commas()}" }

pub fn signed_text_of(figure: Tenths) -> Text { "{plus_for(figure.units)}{text_of(figure)}" }

pub fn signed_whole_text_of(number: Int) -> Text { "{plus_for(number)}{whole_text_of(number)}" }

fn minus_for(number: Int) -> Str {
  if number < 0 { "−" } else { "" }
}

fn plus_for(number: Int) -> Str {
  if number > 0 { "+" } else { "" }
}

// This stands for a figure that isn't known yet.
pub const dash = "—"

expect [text_of(2223.8), text_of(-0.4), signed_text_of(8.7)] == ["2,223.8", "−0.4", "+8.7"]
expect signed_text_of(to_tenths(-0.04)) == "0.0"
expect [1200, 0, -7].map(signed_whole_text_of) == ["+1,200", "0", "−7"]
