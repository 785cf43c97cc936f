// The rule for when the cooler is wanted. circuit.stet says when a shared circuit has room for it.
//
// The cooler runs through the cooling stage, and the heater trims against it. Switching it by the
// reading would set two loops against each other, both with a late thermometer. So it rests only
// once a serious undershoot has shown that the heater is too weak to hold the vat against it, and
// then only while the vat is too cold and the heater has no more to give.
//
// A short, shallow dip isn't serious. The heater recovers from one unaided, and with a slow
// thermometer, resting the cooler too would swing the vat too far the other way.

import ./stages { Progress, Recipe }
import ./units { Celsius }
import ./watchdog { StopTicks }

pub type Cooler {
  // An undershoot is serious once it has lasted for this many ticks in a row.
  pub readonly patience_ticks: Int where it >= 0,
  pub readonly ticks_below: Int where it >= 0 = 0,

  // Whether this cooling stage has had a serious undershoot. Nothing is counted after one.
  pub readonly has_undershot: Bool = false,
}
  claim @has_undershot or @ticks_below == 0 or @ticks_below < @patience_ticks

pub fn Cooler.new(recipe: Recipe, stop_ticks: StopTicks) -> Cooler {
  claim result.patience_ticks == min(recipe.dwell_ticks, stop_ticks / 2)
  claim result.is_fresh()

  // The rest has to show in the readings before their fall stops the controller.
  Cooler { patience_ticks: min(recipe.dwell_ticks, stop_ticks / 2) }
}

// Returns whether the cooler is wanted on this tick. An undershoot goes by the trusted temperature,
// so that a wild reading can't cause one or put one off.
pub fn Cooler.tick(
  edit self,
  progress: Progress,
  reading: Celsius,
  trusted: Celsius,
  is_at_upper_limit: Bool,
) -> Bool {
  claim @follows(old self, progress, trusted)
  claim result == @is_wanted(progress, reading, is_at_upper_limit)
  claim never allocates
  claim terminates

  if progress.stage != :cooling {
    self = Cooler { patience_ticks: @patience_ticks }
    return false
  }

  Recipe { cool, tolerance, cold_margin, .. } = progress.recipe
  if not @has_undershot {
    // Past the middle of the cold margin, the chocolate could set before the wait was over.
    is_deep = trusted < cool - tolerance - Celsius.units(cold_margin.units / 2)
    @ticks_below = if trusted < cool { @ticks_below + 1 } else { 0 }
    @has_undershot = is_deep or @ticks_below >= @patience_ticks
  }

  is_resting = @has_undershot and reading < cool and is_at_upper_limit
  not is_resting
}

// The rest of this file says what the calls above have to do. It shares no helper or constant with
// them, so that one slip can't change both.

// Whether it has seen nothing of an undershoot.
pub spec fn Cooler.is_fresh(self) -> Bool { @ticks_below == 0 and not @has_undershot }

// Whether this is one tick on from `before`.
pub spec fn Cooler.follows(self, before: Cooler, progress: Progress, trusted: Celsius) -> Bool {
  recipe = progress.recipe
  depth = recipe.cool - trusted
  is_deep = (depth - recipe.tolerance) * 2 > recipe.cold_margin
  run = if depth > 0 { before.ticks_below + 1 } else { 0 }

  @patience_ticks == before.patience_ticks
    and if progress.stage != :cooling {
      @is_fresh()
    } else if before.has_undershot {
      self == before
    } else {
      @ticks_below == run and @has_undershot == (is_deep or run >= @patience_ticks)
    }
}

// The cooler is wanted while cooling, unless an undershoot was serious, this reading is below the
// cooling temperature, and the output is at its upper limit.
pub spec fn Cooler.is_wanted(
  self,
  progress: Progress,
  reading: Celsius,
  is_at_upper_limit: Bool,
) -> Bool {
  progress.stage == :cooling
    and (not @has_undershot or reading >= progress.recipe.cool or not is_at_upper_limit)
}
