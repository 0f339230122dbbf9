// What each of the viewer's tools does to the dish.
import shading { Vec2 }
import ../life/world { World }
import ../rules/strains { Strain }

// `reach` is the radius of its brush, or 0 if it has none.
pub table Tool | label: Str | reach: F32 | hint: Str {
  feed         | "Feed"     | 13         | "Drag to spread bacteria. Fed amoebas fall silent and divide."
  starve       | "Starve"   | 16         | "Drag to wipe away food and signal. Cut a wave, and its ends curl into spirals."
  lamp         | "Lamp"     | 0          | "Hold to shine the lamp. Slugs crawl toward it, and fruit beneath it."
  sow          | "Sow"      | 6          | "Drag to scatter spores. They hatch where there's food."
  move         | "Move"     | 0          | "Scroll or pinch to zoom in, and drag to look around."
}

// One touch of a brush. `strain` is the one to sow.
pub data Dab { tool: Tool, at: Vec2, strain: Strain }

pub fn Dab.apply(self, edit target: World) {
  claim if (old target).is_finished() {
    identical(target, old target)
  } else {
    target.record.latest.is_touched == (old target.record.latest.is_touched or @tool != :move)
  }

  // No tool adds a living cell of any strain but the one that's sown.
  claim every other: Strain {
    if @tool != :sow or other != @strain {
      target.living_cells(other) == (old target).living_cells(other)
    }
  }

  if target.is_finished() { return }
  if @tool != :move { target.touch() }
  match @tool {
    :feed => target.agar.feed(@at, @tool.reach)
    :starve => target.agar.wipe(@at, @tool.reach)
    :lamp => target.lamp.shine(@at)
    :sow => target.sow(@strain, 3, @at, @tool.reach)
    :move => {}
  }
}

// The places to dab on the way from one point to another, so that a quick stroke has no gaps.
pub fn stroke(from: Vec2, to: Vec2) -> List<Vec2> {
  count = ((to - from).length() / 4).ceil().to_int_clamped(1, 100)
  List.filled_by(count, k => from.mix(to, F32(k + 1) / F32(count)))
}
