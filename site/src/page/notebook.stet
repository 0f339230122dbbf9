// The panel beside the dish, which says what's going on in it and lets the viewer change the
// strains.
import ../life/census { Stage }
import ../rules/strains { Strain }
import ./chart
import ./controls
import ./fate_table { FateTable }
import ./readings
import ./record_chart { RecordCharts }
import ./record_table { RecordTable }
import ./slider { Slider }

pub view Notebook() {
  <aside class="notebook">
    <header>
      <h1>"Who Becomes the Stalk"</h1>
      <p>
        "Starving amoebas gather into slugs. Some must die as a stalk, so that others can leave as spores."
      </p>
    </header>
    <LifeCycle/>
    <chart.Shares/>
    <chart.Stalks/>
    <Willingness/>
    <FateTable/>
    <label>
      <input
        type="checkbox"
        role="switch"
        checked={controls.refills}
        on.change={controls.set_refills(checked)}
      />
      "Add fresh food after each generation"
    </label>
    <section class="record" id="record" tabindex="-1" aria-label="The record">
      <h2>"The record of this dish"</h2>
      <RecordCharts/>
      <RecordTable/>
      <p class="footnote">
        "Founders are the living cells at a generation's start, and survivors are the spores alive at its end. "
        "It's touched if Feed, Starve, Lamp, Sow, Harvest, a slider or the food switch was used in it."
      </p>
    </section>
  </aside>
}

table verb(stage: Stage) -> Str {
  :grazing    => "Graze"
  :pulsing    => "Pulse"
  :streaming  => "Stream"
  :crawling   => "Crawl"
  :fruiting   => "Fruit"
  :dispersing => "Scatter"
}

table caption(stage: Stage) -> Str {
  :grazing    => "While there are bacteria to eat, each amoeba lives alone and divides."
  :pulsing    => "Each starving cell relays the pulse that it hears, and then rests. So the waves only run outward."
  :streaming  => "Cells crawl toward each wave, join into streams, and heap up where the streams meet."
  :crawling   => "Slugs set off to look for light. The cells that will serve ride at the front."
  :fruiting   => "The willing become a stalk and lift the rest. If fewer than a quarter serve, it buckles."
  :dispersing => "Spores drift, settle and wait for food. The larger the share that served, the better their odds."
}

view LifeCycle() {
  live main_stage = readings.living.main_stage()

  <section aria-label="The life cycle">
    <ol class="cycle">
      for stage in Stage.all {
        <li aria-current={stage == @main_stage}>
          <span><span style.height="{readings.living.share_at(stage) * 100.0}%"></span></span>
          {verb(stage)}
        </li>
      }
    </ol>
    <p class="caption">
      if readings.is_finished {
        "The dish stands still. Its record is below."
      } else if @main_stage is some(stage) {
        {caption(stage)}
      } else {
        "Nothing is alive. Spread some food, and sow spores on it."
      }
    </p>
  </section>
}

view Willingness() {
  <section>
    <h2>"Willingness to serve"</h2>
    for strain in Strain.all {
      <Slider
        strain={strain}
        percent={controls.willingness.of(strain)}
        on.slide={controls.set_willingness(strain, value)}
      />
    }
  </section>
}
