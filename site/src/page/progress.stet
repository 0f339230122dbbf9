// Says, over the dish, which run and generation it's in, and how an experiment has ended.
import ./readings

fn show_record() {
  Window.focus("record")
  Window.scroll_to("record")
}

pub view Progress() {
  <div class="progress">
    <strong role="status">
      "Generation {readings.record.number()}"
      if readings.record.plan.generations is some(last) { " of {last}" }
    </strong>
    <span>"Run {readings.shown_run.number}, dish {readings.shown_run.setup.dish()}"</span>
    <button class="link" on.click={show_record()}>"See the record"</button>
  </div>
}

pub view Ending() {
  live number = readings.record.number()

  <div class="ending" role="status">
    match readings.record.ending() {
      some(:completed) => {
        <strong>"The experiment has finished"</strong>
        <span>"It ran for {@number.with_noun("generation", "generations")}."</span>
      }
      some(:died_out) => {
        <strong>"The dish has died out"</strong>
        <span>"Generation {@number} left no survivor, so the experiment has finished early."</span>
      }
      none => {}
    }
  </div>
}
