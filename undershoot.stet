// Notices when cooling has gone below its target for too long or by too much, as it does if the
// heater is too weak to hold the vat against the cooler.
//
// A short, shallow dip doesn't count. The heater recovers from one unaided, and with a slow
// thermometer, resting the cooler too would swing the vat too far the other way.

import ./stages { Progress, Recipe }
import ./units { Celsius }

pub type Undershoot {
  pub readonly patience_ticks: Int where it >= 0,

  // How many more readings in a row below the target would make it serious. Once this is 0, it
  // stays there until cooling ends.
  pub readonly ticks_left: Int where it >= 0,
}

pub fn Undershoot.new(patience_ticks: Int) -> Undershoot {
  require patience_ticks >= 0
  claim result.patience_ticks == patience_ticks and result.ticks_left == patience_ticks

  Undershoot { patience_ticks, ticks_left: patience_ticks }
}

// Takes one tick's temperature, and returns whether this cooling stage has had a serious
// undershoot.
pub fn Undershoot.tick(edit self, progress: Progress, temperature: Celsius) -> Bool {
  claim @follows(old self, progress, temperature)
  claim result == (progress.stage == :cooling and @ticks_left == 0)
  claim never allocates
  claim terminates

  if progress.stage != :cooling {
    @ticks_left = @patience_ticks
    return false
  }

  // Past the middle of the cold margin, the chocolate could set before the wait was over.
  Recipe { cool, tolerance, cold_margin, .. } = progress.recipe
  if temperature < cool - tolerance - Celsius.units(cold_margin.units / 2) {
    @ticks_left = 0
  } else if @ticks_left > 0 {
    @ticks_left = if temperature < cool { @ticks_left - 1 } else { @patience_ticks }
  }

  @ticks_left == 0
}

// Whether this is one tick on from `before`.
pub spec fn Undershoot.follows(
  self,
  before: Undershoot,
  progress: Progress,
  temperature: Celsius,
) -> Bool {
  recipe = progress.recipe
  depth = recipe.cool - temperature
  is_deep = (depth - recipe.tolerance) * 2 > recipe.cold_margin

  @patience_ticks == before.patience_ticks
    and @ticks_left
      == if progress.stage != :cooling {
        @patience_ticks
      } else if is_deep or before.ticks_left == 0 {
        0
      } else if depth > 0 {
        before.ticks_left - 1
      } else {
        @patience_ticks
      }
}
