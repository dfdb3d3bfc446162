// The tray of tools.
import icons { Icon }
import ./dye { Dye }
import ./grains { bottleful }
import ./settings { Tool }
import ./swatch { Swatch }

// `in_bottles` has the number of grains that are left of each dye.
pub view Tools(edit tool: Tool, in_bottles: [Size]) {
  <section aria-label="Tools">
    <div class="tray">
      for dye in Dye.all {
        percent = (left_of(dye, in_bottles) * 100).ceil_div(bottleful)
        <button
          aria-label="{dye.label} dye"
          aria-pressed={@tool == :drip(dye)}
          on.click={@tool = :drip(dye)}
        >
          <span class="bottle" role="img" aria-label="{percent}% full">
            <Swatch color={dye.color} style.height="{percent}%"/>
          </span>
          {dye.label}
        </button>
      }
      <ToolButton chosen={edit @tool} tool={:stir} label="Stir">
        <Icon name={icons.shell}/>
      </ToolButton>
      <ToolButton chosen={edit @tool} tool={:warm} label="Warm">
        <Icon name={icons.flame}/>
      </ToolButton>
      <ToolButton chosen={edit @tool} tool={:chill} label="Chill">
        <Icon name={icons.snowflake}/>
      </ToolButton>
      <ToolButton chosen={edit @tool} tool={:ridge} label="Ridge">
        <Icon name={icons.mountain}/>
      </ToolButton>
      <ToolButton chosen={edit @tool} tool={:flatten} label="Flatten">
        <Icon name={icons.eraser}/>
      </ToolButton>
    </div>
    <p class="hint">{hint(@tool, in_bottles)}</p>
  </section>
}

view ToolButton(edit chosen: Tool, tool: Tool, label: Str, children: view()) {
  <button aria-pressed={@chosen == tool} on.click={@chosen = tool}>children() {label}</button>
}

// Until the pan is running, no dye has left its bottle.
fn left_of(dye: Dye, in_bottles: [Size]) -> Size { in_bottles.get(Int(dye)) else bottleful }

fn hint(tool: Tool, in_bottles: [Size]) -> Str {
  match tool {
    :drip(dye) if left_of(dye, in_bottles) == 0 =>
      "This bottle is empty. Rinse the dye out to fill it again."
    :drip(_) => "Touch the water to drip in dye, or drag to pour a line of it."
    :stir => "Drag through the water to push it. A few small circles will start an eddy."
    :warm => "Hold to warm the water. A warm pool turns against the spin, and makes a high."
    :chill => "Hold to chill the water. A cold pool turns with the spin, and makes a storm."
    :ridge => "Drag to raise a ridge on the bottom, and see what the jet makes of it."
    :flatten => "Drag over a ridge to level it."
  }
}
