// The colors of the strains, which the picture and the page share.
import shading { Rgb, srgb }
import ../rules/strains { Strain }

pub table hex(strain: Strain) -> u32 {
  :generous => 0x3fe6c4
  :fair     => 0xffc845
  :cheat    => 0xff4a86
}

const colors: List<Rgb> = Strain.all.map(strain => srgb(hex(strain)))

pub fn color(strain: Strain) -> Rgb { colors[Int(strain)] }

// What spores turn to if they never get away.
pub const rot = srgb(0x5a3340)
