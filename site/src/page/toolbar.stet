// The buttons beside the dish, and the hint that goes with the chosen tool.
import browser
import icons { Drawing, Icon }
import ../rules/strains { Strain }
import ./controls
import ./hand
import ./readings
import ./tools { Tool }

table icon(tool: Tool) -> Drawing {
  :feed   => icons.pipette
  :starve => icons.eraser
  :lamp   => icons.lightbulb
  :sow    => icons.sprout
  :move   => icons.hand
}

fn save() {
  Files.download(File([readings.log.as_csv()], "who-becomes-the-stalk.csv"))
  readings.mark_saved()
}

pub view Toolbar() {
  <div class="toolbar">
    <div role="group" aria-label="Tools">
      for tool in Tool.all {
        <button class="ghost" aria-pressed={hand.tool == tool} on.click={hand.pick(tool)}>
          <Icon name={icon(tool)}/>
          {tool.label}
        </button>
      }
    </div>
    <div role="group" aria-label="The experiment">
      <button class="ghost" aria-pressed={controls.is_paused} on.click={controls.perform(:pause)}>
        <Icon name={icons.pause}/>"Pause"
      </button>
      <button class="ghost" aria-pressed={controls.is_fast} on.click={controls.perform(:hurry)}>
        <Icon name={icons.fast_forward}/>"Faster"
      </button>
      <button
        class="ghost"
        disabled={not readings.can_harvest}
        on.click={controls.perform(:harvest)}
      >
        <Icon name={icons.wheat}/>"Harvest"
      </button>
      <button class="ghost" on.click={controls.perform(:new_dish)}>
        <Icon name={icons.rotate_ccw}/>"New dish"
      </button>
      <button class="ghost" on.click={controls.perform(:open_form)}>
        <Icon name={icons.flask_conical}/>"Experiment"
      </button>
      <button class="ghost" on.click={controls.perform(:run_again)}>
        <Icon name={icons.repeat}/>"Run again"
      </button>
      <button class="ghost" disabled={readings.log.is_empty()} on.click={save()}>
        <Icon name={icons.download}/>"Save"
      </button>
      <button class="ghost" on.click={controls.perform(:guide)}>
        <Icon name={icons.book_open}/>"Guide"
      </button>
    </div>
  </div>
}

pub view Hint() {
  <div class="hint">
    if hand.tool == :sow {
      <div class="segmented" role="group" aria-label="Strain to sow">
        for strain in Strain.all {
          <button
            class="small strain-{strain.name}"
            aria-label="Sow {strain.label}"
            aria-pressed={hand.strain_to_sow == strain}
            on.click={hand.pick_strain(strain)}
          >
            {strain.label}
          </button>
        }
      </div>
    }
    if readings.is_finished and hand.tool != :move {
      <p>"Tools do nothing in a finished dish, but you can zoom and point."</p>
    } else {
      <p>{hand.tool.hint}</p>
    }
    <p class="by-keys">"Aim with the arrow keys, and hold Space to press."</p>
  </div>
}
