// One use of a dish, from its start until another takes its place.
import ../life/setup { Setup }
import ../life/world { World }
import ../rules/strains { ByStrain, Percent }

// `refills` is how the food switch stood when it began.
pub data Run { number: Int = 1, setup: Setup = :opening(1), refills: Bool = true }

pub fn Run.start(self, willingness: ByStrain<Percent>) -> World {
  var fresh = @setup.start(willingness)
  fresh.refills_itself = @refills
  fresh
}
