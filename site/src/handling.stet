// What each tool does to the pan and its dye.
import ./dye { Dye, Dyes }
import ./grid
import ./pan { Pan }
import ./settings { Tool }
import ./stroke { Stroke }
import ./water { Ledger }

// A hand that follows a ridge along the wall may stray 2 cells out of the water. The third cell is
// to spare, since a click that's aimed just there can be rounded to a pixel beyond it.
const flatten_margin: F32 = 3

// How many cells out of the water a tool still works.
pub fn margin_of(tool: Tool) -> F32 {
  if tool == :flatten { flatten_margin } else { 0 }
}

pub fn use_tool_along(tool: Tool, strokes: [Stroke], edit pan: Pan, edit dyes: Dyes) {
  claim tool == :stir or identical(pan.upper, old pan.upper)
  claim tool is :warm | :chill or pan.water == old pan.water
  claim heat_fits(tool, old pan.water.ledger, pan.water.ledger) and dye_fits(tool, old dyes, dyes)

  for stroke in strokes {
    invariant tool == :stir or identical(pan.upper, old pan.upper)

    use_tool(tool, stroke, edit pan, edit dyes)
  }
}

pub fn use_tool(tool: Tool, stroke: Stroke, edit pan: Pan, edit dyes: Dyes) {
  claim tool == :stir or identical(pan.upper, old pan.upper)

  // Only Warm adds heat to any cell, and only Chill takes it from one.
  claim every cell in 0..grid.cell_count {
    gained = pan.water.warm[cell] - (old pan.water.warm)[cell]
    (tool == :warm or gained <= 0) and (tool == :chill or gained >= 0)
  }

  match tool {
    :drip(color) => dyes.pour(color, stroke)
    :stir => pan.stir(stroke)
    :warm => pan.touch(stroke.to, :warm)
    :chill => pan.touch(stroke.to, :chill)
    :ridge => pan.raise_ridge(stroke)
    :flatten => pan.flatten_ridge(stroke)
  }
}

// The pointer adds heat only with Warm, and takes it only with Chill.
pub spec fn heat_fits(tool: Tool, before: Ledger, after: Ledger) -> Bool {
  (tool == :warm or after.pointer <= before.pointer)
    and (tool == :chill or after.pointer >= before.pointer)
}

// Dye is added only by the tool for that dye, and none leaves the water.
pub spec fn dye_fits(tool: Tool, before: Dyes, after: Dyes) -> Bool {
  every dye: Dye {
    added = after.bottles[Int(dye)].in_water - before.bottles[Int(dye)].in_water
    added == 0 or (added > 0 and tool == :drip(dye))
  }
}
