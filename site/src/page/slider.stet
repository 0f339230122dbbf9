// The slider for one strain's willingness.
import ../rules/strains { Percent, Strain }

pub view Slider(strain: Strain, percent: Percent, on.slide: Percent) {
  <label class="slider strain-{strain.name}">
    <span>{strain.label}</span>
    <input
      type="range"
      min="0"
      max="100"
      aria-label="{strain.label} willingness"
      value={percent}
      on.input={on.slide(value)}
    />
    <span class="percent">"{percent}%"</span>
  </label>
}
