// The form on which the student sets up an experiment.
import calls
import widgets/dialog { Dialog }
import ../life/setup { DishNumber, Experiment, Founders }
import ../rules/record { Generations }
import ../rules/strains { ByStrain, Strain, by_strain }
import ./controls
import ./slider { Slider }

// These keep what was typed while the form is closed, even if it isn't a number.
var founders: ByStrain<Text> = by_strain(_ => "100")
var dish = "1"
var generations = "5"
var has_wild_spores = false

fn start(
  generous: Founders,
  fair: Founders,
  cheat: Founders,
  dish: DishNumber,
  generations: Generations,
) {
  if generous + fair + cheat == 0 {
    fail calls.invalid("There has to be at least one founder in all.", field: "founders")
  }

  controls.start(Experiment {
    founders: ByStrain { values: [generous, fair, cheat] },
    dish,
    generations,
    has_wild_spores: @has_wild_spores,
  })
}

pub view Form() {
  <Dialog
    class="experiment-form"
    aria-label="Set up an experiment"
    on.close={controls.close_form()}
  >
    <h2>"Set up an experiment"</h2>
    <form on.submit={start(form)}>
      <fieldset name="founders">
        <legend>"Founders, from 0 to 1,000 of each strain"</legend>
        <div class="fields">
          for strain in Strain.all {
            <div>
              <label>
                <span class="strain-{strain.name}">{strain.label}</span>
                <input
                  name={strain.name}
                  inputmode="numeric"
                  aria-label="{strain.label} founders"
                  value={edit @founders.values[Int(strain)]}
                />
              </label>
            </div>
          }
        </div>
      </fieldset>
      <fieldset>
        <legend>"Willingness to serve"</legend>
        for strain in Strain.all {
          <Slider
            strain={strain}
            percent={controls.planned_willingness.of(strain)}
            on.slide={controls.plan_willingness(strain, value)}
          />
        }
      </fieldset>
      <div class="fields">
        <div>
          <label>
            "Dish number"
            <input name="dish" inputmode="numeric" value={edit @dish}/>
            <small>"1 to 9,999. It fixes the luck."</small>
          </label>
        </div>
        <div>
          <label>
            "Generations"
            <input name="generations" inputmode="numeric" value={edit @generations}/>
            <small>"1 to 30"</small>
          </label>
        </div>
      </div>
      <label>
        <input type="checkbox" checked={edit @has_wild_spores}/>
        "Wild spores come with each lawn after the first"
      </label>
      <footer>
        <button type="button" on.click={controls.close_form()}>"Cancel"</button>
        <button class="primary">"Start"</button>
      </footer>
    </form>
  </Dialog>
}
