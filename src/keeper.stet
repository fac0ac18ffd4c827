// Traps the errors that a tower finds one turn of the ring at a time, so that the player can watch.
import ./golay { Reading, Ring, Shutters, Syndrome, Turns, ring_size }

// The keeper goes round the ring once without trial flips, and if need be once more with them.
type Step = Int where 0 <= it < 2 * ring_size

pub type Keeper {
  pub readonly seen: Shutters,
  step: Step = 0,
  last_step: Step,
  pub readonly is_done: Bool = false,
}

// What the keeper is looking at. `trapped` are the shutters that now lie in the check bits, and
// `flipped` those that get a trial flip.
pub data Look { turns: Turns, syndrome: Syndrome, trapped: Shutters, flipped: Shutters }

pub fn Keeper.new(seen: Shutters) -> Keeper {
  found = golay.trap(golay.syndrome_of(seen))
  Keeper { seen, last_step: found.turns + if found.trial == 0 { 0 } else { ring_size } }
}

pub fn Keeper.advance(edit self) {
  if @step == @last_step { @finish() } else { @step += 1 }
}

pub fn Keeper.finish(edit self) {
  @step = @last_step
  @is_done = true
}

pub fn Keeper.reading(self) -> Reading? { golay.decode(@seen) }

// Once the errors are caught, this shows only the flip that caught them.
pub fn Keeper.look(self) -> Look {
  turns = @step % ring_size
  start = golay.syndrome_of(@seen)
  var syndrome = start, flips: Ring = 0
  for _ in 0..turns { syndrome = golay.turn(syndrome) }
  if @is_done {
    flips = golay.trap(start).trial
    syndrome ^= golay.syndrome_of(flips << 1)
  } else if @step >= ring_size {
    for trial in golay.trial_flips { flips |= trial }
  }

  Look {
    turns,
    syndrome,
    trapped: golay.turn_back((1 << golay.check_size) - 1, turns) << 1,
    flipped: golay.turn_back(flips, turns) << 1,
  }
}
