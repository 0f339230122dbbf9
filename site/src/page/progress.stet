// Says, over the dish, which run and generation it's in.
import ./readings

pub view Progress() {
  <div class="progress">
    <strong role="status">
      "Generation {readings.generations.number()}"
      if readings.generations.plan.generations is some(last) { " of {last}" }
    </strong>
    <span>"Run {readings.shown_run.number}, dish {readings.shown_run.setup.dish()}"</span>
  </div>
}
