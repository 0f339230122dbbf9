// The strains of amoeba, which differ in nothing but their willingness to serve in a stalk.

pub type Percent = Int where 0 <= it <= 100

// `willingness` is the share of a strain's cells that will serve, until the viewer changes it.
// `wild_spores` is how many drift in with each new lawn. Cheats need a lift, so few of them do.
pub table Strain | label: Str | willingness: Percent | wild_spores: Int {
  generous       | "Generous" | 65                   | 30
  fair           | "Fair"     | 40                   | 12
  cheat          | "Cheat"    | 2                    | 3
}

// One value for each strain.
pub data ByStrain<T> { values: [T; 3] }

pub fn ByStrain.of<T>(self, strain: Strain) -> edit T { @values[Int(strain)] }

pub fn by_strain<T>(value: fn(Strain) -> T) -> ByStrain<T> {
  ByStrain { values: [value(:generous), value(:fair), value(:cheat)] }
}

pub const usual_willingness: ByStrain<Percent> = by_strain(strain => strain.willingness)
