// Says, over the dish, which run and generation it's in.
import ./readings

fn show_record() {
  Window.focus("record")
  Window.scroll_to("record")
}

pub view Progress() {
  <div class="progress">
    <strong role="status">
      "Generation {readings.generations.number()}"
      if readings.generations.plan.generations is some(last) { " of {last}" }
    </strong>
    <span>"Run {readings.shown_run.number}, dish {readings.shown_run.setup.dish()}"</span>
    <button class="link" on.click={show_record()}>"See the record"</button>
  </div>
}
