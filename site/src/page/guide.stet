// A page of background for the student, with experiments to try.
import widgets/dialog { Dialog }
import widgets/shortcuts
import ./controls

pub view Guide() {
  <Dialog class="guide" aria-label="Guide" on.close={controls.close_guide()}>
    <h2 tabindex="-1" autofocus>"Why would a cell die for the others?"</h2>
    <p>
      "The social amoeba "<i>"Dictyostelium"</i>" lives alone until its bacteria run out. "
      "Then thousands gather into a slug, and some die as a stalk so that the rest can leave as spores."
    </p>
    <p>
      "Inside any one slug, cheats do best, because nearly all of them become spores. "
      "But a slug with too many cheats can't hold its head up. "
      "When few spores survive, each founds a patch of close kin, and serving pays again. "
      "That holds the cheats at about half of the dish, though the generous stay scarce."
    </p>
    <h3>"Experiments to run"</h3>
    <p>
      "Press Experiment to set one up. Left untouched, the same setup always gives the same record, "
      "and Save downloads every run's record for a spreadsheet."
    </p>
    <ul>
      <li>
        "Can a few cheats invade? Start 270 Generous, no Fair and 30 Cheats for 4 generations, and follow their share of the survivors."
      </li>
      <li>"Was that luck? Start it again with other dish numbers, and plot them together."</li>
      <li>"How much may a cheat serve and still win? Move its slider, and press Run again."</li>
      <li>
        "Can cheats live alone? Start 300 of them and no others, without wild spores and then with them."
      </li>
      <li>
        "Does living among kin help? Compare 5 Generous and 5 Cheats, which grow into separate patches, with 1,000 of each."
      </li>
    </ul>
    <h3>"Harvesting"</h3>
    <p>
      "A dish that you keep feeding never ends its generation, and its spores die waiting. "
      "Harvest ends it now, and marks it as touched. It collects the spores that are lying in the dish, "
      "in the air or on a stalk that can stand, washes the dish clean, and scatters them afresh. "
      "Those that haven't landed may dry out, as usual."
    </p>
    <p>
      "Amoebas, mounds and slugs are washed away, so harvesting too early can lose everything. "
      "You can't harvest while a lawn is growing, while fresh food is off, or in a finished dish."
    </p>
    <h3>"Things to try"</h3>
    <ul>
      <li>"Sow nothing but cheats on a patch of food, and see what their slug builds."</li>
      <li>"Feed the core of a spiral, or cut a wave in two."</li>
      <li>"Zoom in on a slug. The cells that will serve ride at the front."</li>
      <li>
        "Make every strain equally willing. None is favored then, and their shares wander around a third each."
      </li>
    </ul>
    <p class="muted">
      "This is a toy. A real cycle takes about a day, a real slug has up to 100,000 cells, "
      "and about a fifth of them serve. Here the strains differ far more, so that a few generations tell. "
      "Each new lawn also brings 15 wild spores of each strain, so none is lost for good, "
      "unless an experiment does without them."
    </p>
    <h3>"Keys"</h3>
    <p>"Tab to the dish, aim with the arrow keys, and hold Space to use the tool."</p>
    <shortcuts.Sheet commands={controls.commands}/>
    <footer>
      <button class="primary" on.click={controls.close_guide()}>"Back to the dish"</button>
    </footer>
  </Dialog>
}
