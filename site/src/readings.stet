// The panel that counts what's in the pan.
import ./circling { Turning }
import ./figures { dash, signed_whole_text_of, text_of, to_tenths }
import ./grid { Edge, rim_radius }
import ./heating { hottest_rim_warmth, ice_warmth }
import ./profile { Jet }
import ./survey { Tally }
import ./swatch { Swatch }
import ./world { Readings }

pub view Gauges(readings: Readings, edge: Edge) {
  <dl class="ledger gauges">
    <Entry label="Jet" amount={readings.jet.map(jet_text) else "none"}/>
    <Entry
      label="Waves around ring 36"
      amount={readings.waves.map(count => "{count}") else "none"}
    />
    <Entry
      label="Heat to the pole, millions/s"
      amount={readings.meter.millions_a_second(edge).map(text_of) else dash}
    />
  </dl>
}

fn jet_text(jet: Jet) -> Text {
  way = if jet.wind > 0 { "counterclockwise" } else { "clockwise" }
  "{text_of(to_tenths(jet.wind.abs()))} {way} at ring {jet.ring}"
}

pub view EddyCounts(readings: Readings) {
  <section aria-label="Eddies tracked">
    <h2>"Eddies"</h2>
    <dl class="ledger">
      for turning in Turning.all.reversed() {
        <div>
          <dt><Swatch class="dot" color={turning.color}/>"Turning {turning.name}"</dt>
          <dd>{readings.eddy_count(turning)}</dd>
        </div>
      }
    </dl>
    <p class="note">"Turning is relative to the pan, whether you ride along or stand beside it."</p>
    <p class="note">
      "An L is a low, or a storm, and an H is a high. Each leaves a track of its own color."
    </p>
  </section>
}

pub view Accounts(readings: Readings) {
  ledger = readings.tally.ledger

  <section aria-label="Accounts">
    <h2>"Heat, in units of warm water"</h2>
    <dl class="ledger">
      <Entry label="At the start" amount={ledger.at_start.with_commas()}/>
      <Entry label="The rim" amount={signed_whole_text_of(ledger.rim)}/>
      <Entry label="The ice" amount={signed_whole_text_of(ledger.ice)}/>
      <Entry label="Your hand" amount={signed_whole_text_of(ledger.pointer)}/>
      <Entry class="sum" label="In the pan now" amount={readings.tally.warm.with_commas()}/>
    </dl>
    <SourcesNote has_rim={true}/>
    <dl class="ledger">
      <Entry
        label="Water, warm and cold"
        amount={(readings.tally.warm + readings.tally.cold).with_commas()}
      />
      <Entry label="Grains of dye in it" amount={readings.grains_in_water.with_commas()}/>
    </dl>
  </section>
}

pub view CapAccounts(tally: Tally, edge: Edge) {
  (cap, has_rim) = (tally.rings.cap(edge), edge > rim_radius)

  <section aria-label="Polar cap's accounts">
    <h2>"Heat in the polar cap, rings 0 to {edge - 1}"</h2>
    <dl class="ledger">
      <Entry label="At the start" amount={cap.at_start.with_commas()}/>
      <Entry label="Carried in" amount={signed_whole_text_of(cap.carried_in)}/>
      if has_rim {
        <Entry label="The rim" amount={signed_whole_text_of(cap.rim)}/>
      }
      <Entry label="The ice" amount={signed_whole_text_of(cap.ice)}/>
      <Entry label="Your hand" amount={signed_whole_text_of(cap.pointer)}/>
      <Entry class="sum" label="In the cap now" amount={tally.warm_in_cap(edge).with_commas()}/>
    </dl>
    <SourcesNote has_rim={has_rim}/>
  </section>
}

// Either source's account can have either sign, which would look like a mistake without this.
view SourcesNote(has_rim: Bool) {
  (coldest, hottest) = ((ice_warmth * 100).to_fixed(0), (hottest_rim_warmth * 100).to_fixed(0))

  <p class="note">
    "The ice brings its water toward {coldest}% warm, so it adds heat to any that's colder, and takes it from the rest."
    if has_rim {
      " The rim brings its water toward the heater's setting, from {coldest}% to {hottest}% warm, so it takes heat from any that's warmer, and adds it to the rest."
    }
  </p>
}

view Entry(label: Str, amount: Str, ...div) {<div ...><dt>{label}</dt><dd>{amount}</dd></div>}
