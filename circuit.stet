// The rule for when the cooler may run, if it shares a circuit with the heater.
//
// The heater is owed its share of each cycle, so it's always the cooler that gives way. It waits
// for a pause after the heater, and stops a pause before each cycle starts. It does that however
// low the demand is, since the next reading, or the operator, may ask for a whole cycle of heat.

// Says that the heater and the cooler can't draw at once.
pub data SharedCircuit {
  // After a tick with one relay on, the other stays off for this many.
  pause_ticks: Int where it >= 0,
}

pub type Interlock {
  pub readonly pause_ticks: Int where it >= 0,
  pub readonly ticks_to_wait: Int where it >= 0 = 0,  // what's left of the pause after the heater
}

pub fn Interlock.new(circuit: SharedCircuit) -> Interlock {
  claim result.pause_ticks == circuit.pause_ticks and result.ticks_to_wait == 0

  Interlock { pause_ticks: circuit.pause_ticks }
}

// Returns whether the cooler may be on for this tick. `ticks_left` is how many more the heater's
// cycle has. Call it on every tick, since the heater's last one may come before cooling begins.
pub fn Interlock.tick(edit self, is_heating: Bool, ticks_left: Size) -> Bool {
  claim @follows(old self, is_heating)
  claim result == (old self).has_room(is_heating, ticks_left)
  claim never allocates
  claim terminates

  if is_heating {
    @ticks_to_wait = @pause_ticks
    return false
  }

  if @ticks_to_wait > 0 {
    @ticks_to_wait -= 1
    return false
  }

  ticks_left >= @pause_ticks
}

// Whether this is one tick on from `before`.
pub spec fn Interlock.follows(self, before: Interlock, is_heating: Bool) -> Bool {
  @pause_ticks == before.pause_ticks
    and @ticks_to_wait == if is_heating { @pause_ticks } else { max(before.ticks_to_wait - 1, 0) }
}

// Whether the coming tick is a whole pause clear of the heater's last tick, and of its next cycle.
pub spec fn Interlock.has_room(self, is_heating: Bool, ticks_left: Int) -> Bool {
  not is_heating and @ticks_to_wait == 0 and @pause_ticks <= ticks_left
}
