// The strains of amoeba, which differ in nothing but their willingness to serve in a stalk.

pub type Percent = Int where 0 <= it <= 100

// `willingness` is the share of a strain's cells that will serve, until the viewer changes it.
pub table Strain | label: Str | willingness: Percent {
  generous       | "Generous" | 65
  fair           | "Fair"     | 40
  cheat          | "Cheat"    | 2
}

// One value for each strain.
pub data ByStrain<T> { values: [T; 3] }

pub fn ByStrain.of<T>(self, strain: Strain) -> edit T { @values[Int(strain)] }

pub fn by_strain<T>(value: fn(Strain) -> T) -> ByStrain<T> {
  ByStrain { values: [value(:generous), value(:fair), value(:cheat)] }
}

pub const usual_willingness: ByStrain<Percent> = by_strain(strain => strain.willingness)
