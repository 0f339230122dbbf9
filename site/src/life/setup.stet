// How a dish begins.
import ../rules/record { Generations, Plan }
import ../rules/strains { ByStrain, Percent, by_strain }
import ./opening
import ./world { World }

pub type Founders = Int where 0 <= it <= 1000, "Enter a whole number from 0 to 1,000."
pub type DishNumber = Int where 1 <= it <= 9999, "Enter a whole number from 1 to 9,999."

pub data Experiment {
  founders: ByStrain<Founders>,
  dish: DishNumber,
  generations: Generations,
  has_wild_spores: Bool,
} where founders.values.any(count => count > 0)

// An `opening` dish is the one that the page opens with, or one from New dish.
pub type Setup = opening(dish: Int) | experiment(Experiment)

// The dish's number, which fixes its luck.
pub fn Setup.dish(self) -> Int {
  match self {
    :opening(dish) => dish
    :experiment(design) => design.dish
  }
}

pub fn Setup.start(self, willingness: ByStrain<Percent>) -> World {
  match self {
    :opening(dish) => opening.new(dish, willingness: willingness)
    :experiment(design) => {
      plan = Plan { generations: design.generations, has_wild_spores: design.has_wild_spores }
      World.founded(design.dish, plan, by_strain(strain => design.founders.of(strain)), willingness)
    }
  }
}
