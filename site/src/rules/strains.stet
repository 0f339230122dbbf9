// The strains of amoeba, which differ in nothing but their willingness to serve in a stalk.

pub type Percent = Int where 0 <= it <= 100

// `willingness` is the share of a strain's cells that will serve, until the viewer changes it.
pub table Strain | label: Str | willingness: Percent {
  generous       | "Generous" | 50
  fair           | "Fair"     | 30
  cheat          | "Cheat"    | 2
}
