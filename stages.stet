// The rule for moving between melting, cooling and holding. It goes by the readings alone.

import ./units { Celsius }

pub type Stage = melting | cooling | holding

pub type RecipeCelsius = Celsius where 0 <= it <= 100

// The defaults are for dark chocolate, at one tick a second.
pub data Recipe {
  melt: RecipeCelsius = 45,
  cool: RecipeCelsius = 27,
  hold: RecipeCelsius = 31.5,

  // A stage is done once this many readings in a row are within the tolerance of its target.
  dwell_ticks: Int where it >= 1 = 120,
  tolerance: RecipeCelsius = 0.5,

  // While holding, this many readings in a row above spoils_above mean that the crystals which
  // cooling formed have melted. The batch then starts again.
  spoil_ticks: Int where it >= 1 = 10,
  spoils_above: RecipeCelsius = 34,
} where cool < hold < melt and hold + tolerance <= spoils_above

pub fn Recipe.target(self, stage: Stage) -> RecipeCelsius {
  match stage {
    :melting => @melt
    :cooling => @cool
    :holding => @hold
  }
}

pub type Progress {
  pub readonly recipe: Recipe,
  pub readonly stage: Stage = :melting,

  // Each counts this stage's latest readings in a row.
  pub readonly ticks_on_target: Int where it >= 0 = 0,
  pub readonly ticks_too_warm: Int where it >= 0 = 0,
}
  claim @ticks_on_target <= @recipe.dwell_ticks and @ticks_too_warm < @recipe.spoil_ticks

pub fn Progress.new(recipe: Recipe = Recipe {}) -> Progress {
  claim result.recipe == recipe and result.stage == :melting and result.is_fresh()

  Progress { recipe }
}

pub fn Progress.target(self) -> Celsius { @recipe.target(@stage) }

// Whether the chocolate has been melted and cooled, and is now steady at its working temperature.
pub fn Progress.is_ready(self) -> Bool {
  @stage == :holding and @ticks_on_target == @recipe.dwell_ticks
}

pub fn Progress.tick(edit self, reading: Celsius) {
  claim @recipe == old @recipe

  // No stage is skipped, and each one's counts start from nothing.
  claim if @stage != old @stage {
    @is_fresh()
      and (old @stage, @stage) is (:melting, :cooling) | (:cooling, :holding) | (:holding, :melting)
  }

  claim never allocates
  claim terminates

  target = @recipe.target(@stage)
  if not (target - @recipe.tolerance <= reading <= target + @recipe.tolerance) {
    @ticks_on_target = 0
  } else if @ticks_on_target < @recipe.dwell_ticks {
    @ticks_on_target += 1
  }

  has_dwelt = @ticks_on_target == @recipe.dwell_ticks
  match @stage {
    :melting => if has_dwelt { self = Progress { recipe: @recipe, stage: :cooling } }
    :cooling => if has_dwelt { self = Progress { recipe: @recipe, stage: :holding } }
    :holding => {
      @ticks_too_warm = if reading > @recipe.spoils_above { @ticks_too_warm + 1 } else { 0 }
      if @ticks_too_warm == @recipe.spoil_ticks { self = Progress { recipe: @recipe } }
    }
  }
}

// Whether no reading has counted toward the end of this stage.
pub spec fn Progress.is_fresh(self) -> Bool { @ticks_on_target == 0 and @ticks_too_warm == 0 }
