// The rule for moving between melting, cooling and holding. It goes by the readings alone.

import ./units { Celsius }

pub type Stage = melting | cooling | holding

pub type RecipeCelsius = Celsius where 0 <= it <= 100

// The defaults are for dark chocolate, at one tick a second.
pub data Recipe {
  melt: RecipeCelsius = 45,
  cool: RecipeCelsius = 27,
  hold: RecipeCelsius = 31.5,

  // A stage is done once this many readings in a row are within the tolerance of its target.
  dwell_ticks: Int where it >= 1 = 120,
  tolerance: RecipeCelsius = 0.5,

  // While holding, this many readings in a row above spoils_above mean that the crystals which
  // cooling formed have melted. The batch then starts again.
  spoil_ticks: Int where it >= 1 = 10,
  spoils_above: RecipeCelsius = 34,

  // While cooling or holding, a reading is too cold if it's more than this below the lowest that
  // cooling accepts. A dwell's worth in a row mean that the chocolate has set, and the batch starts
  // again.
  cold_margin: RecipeCelsius = 2,
} where cool < hold < melt and hold + tolerance <= spoils_above

pub fn Recipe.target(self, stage: Stage) -> RecipeCelsius {
  match stage {
    :melting => @melt
    :cooling => @cool
    :holding => @hold
  }
}

pub type Progress {
  pub readonly recipe: Recipe,
  pub readonly stage: Stage = :melting,

  // Each counts this stage's latest readings in a row.
  pub readonly ticks_on_target: Int where it >= 0 = 0,
  pub readonly ticks_too_warm: Int where it >= 0 = 0,
  pub readonly ticks_too_cold: Int where it >= 0 = 0,
}
  claim @ticks_on_target <= @recipe.dwell_ticks and @ticks_too_warm < @recipe.spoil_ticks
  claim @ticks_too_cold < @recipe.dwell_ticks

pub fn Progress.new(recipe: Recipe = Recipe {}) -> Progress {
  claim result.recipe == recipe and result.stage == :melting and result.is_fresh()

  Progress { recipe }
}

pub fn Progress.target(self) -> Celsius { @recipe.target(@stage) }

// Whether the chocolate has been melted and cooled, and is now steady at its working temperature.
pub fn Progress.is_ready(self) -> Bool {
  claim result == (@stage == :holding and @ticks_on_target >= @recipe.dwell_ticks)

  @stage == :holding and @ticks_on_target == @recipe.dwell_ticks
}

pub fn Progress.tick(edit self, reading: Celsius) {
  claim @recipe == old @recipe
  claim @follows(old self, reading)

  // No stage is skipped, and each one's counts start from nothing.
  claim if @stage != old @stage {
    @is_fresh()
      and (old @stage, @stage) is (:melting, :cooling) | (:cooling, :holding) | (_, :melting)
  }

  claim never allocates
  claim terminates

  target = @recipe.target(@stage)
  if not (target - @recipe.tolerance <= reading <= target + @recipe.tolerance) {
    @ticks_on_target = 0
  } else if @ticks_on_target < @recipe.dwell_ticks {
    @ticks_on_target += 1
  }

  sets_below = @recipe.cool - @recipe.tolerance - @recipe.cold_margin
  is_too_warm = @stage == :holding and reading > @recipe.spoils_above
  is_too_cold = @stage != :melting and reading < sets_below
  @ticks_too_warm = if is_too_warm { @ticks_too_warm + 1 } else { 0 }
  @ticks_too_cold = if is_too_cold { @ticks_too_cold + 1 } else { 0 }

  if @ticks_too_warm == @recipe.spoil_ticks or @ticks_too_cold == @recipe.dwell_ticks {
    self = Progress { recipe: @recipe }
  } else if @ticks_on_target == @recipe.dwell_ticks {
    match @stage {
      :melting => self = Progress { recipe: @recipe, stage: :cooling }
      :cooling => self = Progress { recipe: @recipe, stage: :holding }
      :holding => {}
    }
  }
}

// Whether no reading has counted toward the end of this stage.
pub spec fn Progress.is_fresh(self) -> Bool {
  @ticks_on_target == 0 and @ticks_too_warm == 0 and @ticks_too_cold == 0
}

// Whether this is one reading on from `before`. The reading adds one to each run that it belongs to
// and restarts the others, and the stage ends exactly when a run that ends it is complete.
pub spec fn Progress.follows(self, before: Progress, reading: Celsius) -> Bool {
  recipe = before.recipe
  is_on_target = recipe.is_on_target(before.stage, reading)
  on_target = if is_on_target { min(before.ticks_on_target + 1, recipe.dwell_ticks) } else { 0 }
  too_warm = if reading > recipe.spoils_above { before.ticks_too_warm + 1 } else { 0 }
  too_cold = if recipe.is_too_cold(reading) { before.ticks_too_cold + 1 } else { 0 }
  is_lost = too_warm == recipe.spoil_ticks or too_cold == recipe.dwell_ticks
  stage = match before.stage {
    :melting => if on_target == recipe.dwell_ticks { Stage.cooling } else { :melting }
    :cooling if too_cold == recipe.dwell_ticks => :melting
    :cooling => if on_target == recipe.dwell_ticks { :holding } else { :cooling }
    :holding => if is_lost { :melting } else { :holding }
  }

  @recipe == recipe
    and @stage == stage
    and if stage != before.stage {
      @is_fresh()
    } else {
      @ticks_on_target == on_target
        and (stage != :holding or @ticks_too_warm == too_warm)
        and (stage == :melting or @ticks_too_cold == too_cold)
    }
}

// The claims' own copy of Recipe.target, so that a slip there can't change them too.
pub spec fn Recipe.aim(self, stage: Stage) -> Celsius {
  if stage == :melting { @melt } else if stage == :cooling { @cool } else { @hold }
}

pub spec fn Recipe.is_on_target(self, stage: Stage, reading: Celsius) -> Bool {
  -@tolerance <= reading - @aim(stage) <= @tolerance
}

pub spec fn Recipe.is_too_cold(self, reading: Celsius) -> Bool {
  (@cool - @tolerance) - reading > @cold_margin
}
