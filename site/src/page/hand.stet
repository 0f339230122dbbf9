// The viewer's hand: which tool it holds, where it is, and how it has zoomed the picture.
import ../rules/strains { Strain }
import ./grip { Grip }
import ./tools { Dab, Tool }

pub var tool = Tool.lamp
pub var strain_to_sow = Strain.cheat
var hold = Grip()

pub live magnification = @hold.magnification
pub live place = @hold.place()

pub fn pick(chosen: Tool) { @tool = chosen }
pub fn pick_strain(strain: Strain) { @strain_to_sow = strain }

pub fn press(event: PointerEvent) { @hold.press(event, @tool != :move) }
pub fn drag(event: PointerEvent) { @hold.drag(event) }
pub fn lift(event: PointerEvent) { @hold.lift(event) }
pub fn cancel(event: PointerEvent) { @hold.cancel(event) }
pub fn leave() { @hold.leave() }
pub fn zoom_by(scale: F64) { @hold.zoom_by(scale) }
pub fn keep_dabbing() { @hold.keep_dabbing() }

pub fn turn_wheel(event: PointerEvent) {
  event.prevent_default()
  @hold.turn_wheel(event)
}

pub fn stop_own_menu(event: PointerEvent) {
  if @hold.has_caused(event) { event.prevent_default() }
}

pub fn take_dabs(now: F64) -> List<Dab> {
  @hold.take_path(now).map(at => Dab { tool: @tool, at, strain: @strain_to_sow })
}
