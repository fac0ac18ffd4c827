// Traps the errors that a tower finds one turn of the ring at a time, so that the player can watch.
import ./golay { Reading, Ring, Shutters, Syndrome, Turns, ring_size }

// The keeper goes round the ring once without trial flips, and if need be once more with them.
type Step = Int where 0 <= it < 2 * ring_size

pub type Keeper {
  pub readonly seen: Shutters,
  step: Step = 0,
  last_step: Step,
  pub readonly is_done: Bool = false,
}
  claim @last_step == last_step_for(golay.trap(golay.syndrome_of(@seen)))
  claim @step <= @last_step and (not @is_done or @step == @last_step)

// What the keeper is looking at. `trapped` are the shutters that now lie in the check bits, and
// `flipped` those that get a trial flip.
pub data Look {
  turns: Turns,
  syndrome: Syndrome,
  trapped: Shutters,
  flipped: Shutters,
  parity: Parity,
}

// The twelfth check, which the keeper makes last. It fails if an odd number of shutters would be
// shut once those that the ring caught were put right.
pub type Parity = unchecked | even | odd

pub fn Keeper.new(seen: Shutters) -> Keeper {
  claim result.seen == seen and result.step == 0 and not result.is_done

  Keeper { seen, last_step: last_step_for(golay.trap(golay.syndrome_of(seen))) }
}

fn last_step_for(found: golay.Catch) -> Int {
  found.turns + if found.trial == 0 { 0 } else { ring_size }
}

pub fn Keeper.advance(edit self) {
  claim @seen == old @seen and (@is_done or @step == old @step + 1)

  if @step == @last_step { @finish() } else { @step += 1 }
}

pub fn Keeper.finish(edit self) {
  claim @seen == old @seen and @is_done

  @step = @last_step
  @is_done = true
}

pub fn Keeper.reading(self) -> Reading? { golay.decode(@seen) }

// Nothing is corrected until the keeper is done, or if the signal is unreadable.
pub fn Keeper.corrected(self) -> Shutters {
  if @is_done { @reading()?.mended else 0 } else { 0 }
}

// Once the errors are caught, this shows only the flip that caught them.
pub fn Keeper.look(self) -> Look {
  // The replay catches just the shutters that the tower corrects, apart from the last one, which
  // isn't in the ring. If the tower gives up, it has caught three and the last is wrong as well.
  claim if @is_done {
    match golay.decode(@seen) {
      some(reading) => result.caught() == reading.mended & ~1
      none => result.caught().count_ones() == 3 and (@seen ^ result.caught()).count_ones() % 2 == 1
    }
  }

  // They all lie in the trap, but for the one that's flipped.
  claim if @is_done { result.caught() & ~result.trapped == result.flipped }

  // The twelfth check is made last, on the shutters as they'd be with the catch put right.
  claim (result.parity is :unchecked) == not @is_done
  claim if @is_done {
    (result.parity is :odd) == ((@seen ^ result.caught()).count_ones() % 2 == 1)
  }

  // The failed checks and the trial flip add up to the corrections, or to four if it's unreadable.
  claim if @is_done {
    result.failed_checks() + (if result.flipped == 0 { 0 } else { 1 })
      == (golay.decode(@seen)?.mended.count_ones() else 4)
  }

  turns = @step % ring_size
  start = golay.syndrome_of(@seen)
  var syndrome = start, flips: Ring = 0, parity = Parity.unchecked
  for turned in 0..turns {
    invariant syndrome == golay.turned(start, turned)

    proof golay.turning(start, turned)
    syndrome = golay.turn(syndrome)
  }

  if @is_done {
    proof golay.the_ring_catches_what_is_mended(@seen)
    found = golay.trap(start)
    flips = found.trial
    proof a_catch_is_shown(syndrome, flips, turns)
    syndrome ^= golay.syndrome_of(flips << 1)
    parity = if (@seen ^ (found.errors << 1)).count_ones() % 2 == 0 { :even } else { :odd }
  } else if @step >= ring_size {
    for trial in golay.trial_flips { flips |= trial }
  }

  Look {
    turns,
    syndrome,
    trapped: golay.turn_back((1 << golay.check_size) - 1, turns) << 1,
    flipped: golay.turn_back(flips, turns) << 1,
    parity,
  }
}

pub fn Look.failed_checks(self) -> Int {
  claim if @parity is :unchecked { result == @syndrome.count_ones() }

  @syndrome.count_ones() + if @parity is :odd { 1 } else { 0 }
}

// The shutters that the failing checks and the trial flip point to.
spec fn Look.caught(self) -> u32 { (golay.turn_back(@syndrome, @turns) << 1) | @flipped }

proof fn a_catch_is_shown(syndrome: Syndrome, trial: Ring, turns: Turns) {
  require trial == 0 or trial == 1 << 16 or trial == 1 << 17

  spec rest = syndrome ^ golay.syndrome_of(trial << 1)
  claim (golay.turn_back(rest, turns) << 1) | (golay.turn_back(trial, turns) << 1)
    == golay.turn_back(trial | rest, turns) << 1 by bits
  claim (golay.turn_back(trial | rest, turns) << 1) & ~(golay.turn_back(2047, turns) << 1)
    == golay.turn_back(trial, turns) << 1 by bits
  claim (golay.turn_back(trial | rest, turns) << 1).count_ones()
    == rest.count_ones() + (if golay.turn_back(trial, turns) << 1 == 0 { 0 } else { 1 }) by bits
}
