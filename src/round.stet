// One proclamation's passage along the chain of towers, and the crows that lie in wait for it.
part round_proofs

import ./alphabet
import ./golay { Shutters, Signal }

// The towers are numbered from the palace, 0, to the town, which only reads.
pub const town = 3
pub type Tower = Int where 0 <= it <= town

// Shutters are numbered as they're read, from the top left, which is a codeword's highest bit.
pub type Shutter = Int where 0 <= it < golay.shutter_count

// One signal of the proclamation, and the crows that will jam it when it's sent. It has no signal
// once a tower has found it unreadable.
pub data Slot { signal: Signal?, crows: Shutters = 0 }

// A net keeps crows off part of a tower, whose shutters are in four rows of six.
pub table Net | shutters: Shutters            | title: Str {
  bare        | 0                             | "no net"
  left        | 0b110000_110000_110000_110000 | "left netted"
  middle      | 0b001100_001100_001100_001100 | "middle netted"
  right       | 0b000011_000011_000011_000011 | "right netted"
  bottom      | 0b000000_000000_000000_111111 | "bottom netted"
}

// The flock counts the crows that are roosting, as well as those that are free.
pub type Round {
  pub readonly slots: List<Slot>,
  pub readonly tower: Tower,
  pub readonly flock: Size,
  pub readonly nets: [Net; town],
}
  claim @slots.sum(slot => slot.crows.count_ones()) <= @flock

  // No crow is ever in the town, on a lost signal or under a net.
  claim every slot in @slots {
    slot.crows == 0
      or (@tower < town and slot.signal is not none and slot.crows & @nets[@tower].shutters == 0)
  }

pub table Refusal | message: Str {
  no_crows        | "All your crows are taken. Call one back from a shutter first."
  all_spent       | "All your crows are spent for the day."
  netted          | "No crow can get under that net. Another tower may be easier."
  lost            | "That signal is lost, so there are no shutters to jam."
  too_late        | "The proclamation has already reached the town."
}

pub fn Round.new(proclamation: [Signal], flock: Size, nets: [Net; town]) -> Round {
  claim result.flock == flock and result.tower == 0 and result.slots.size == proclamation.size
  claim result.nets == nets
  claim every at, signal in proclamation { result.slots[at] == Slot { signal } }

  Round { slots: proclamation.map(signal => Slot { signal }), tower: 0, flock, nets }
}

pub fn bit_of(shutter: Shutter) -> Shutters {
  claim result == 0x80_0000 >> shutter

  u32(1) << (golay.shutter_count - 1 - shutter)
}

pub fn Round.has_arrived(self) -> Bool { @tower == town }

pub fn Round.is_at_last_tower(self) -> Bool { @tower == town - 1 }

pub fn Round.net_on(self, tower: Tower) -> Net {
  if tower == town { :bare } else { @nets[tower] }
}

// The proclamation as its tower has it.
pub fn Round.text(self) -> Text { alphabet.to_text(@slots.map(slot => slot.signal)) }

// The round's tower has exactly these signals, in order and with none lost, whatever crows are on
// them. Claims use this to say that the king's words are intact, or that a forgery is perfect.
pub spec fn Round.holds(self, signals: [Signal]) -> Bool {
  @slots.size == signals.size and every at, slot in @slots { slot.signal == signals[at] }
}

pub fn Round.free_crows(self) -> Size {
  claim result + @slots.sum(slot => slot.crows.count_ones()) == @flock

  @flock - @slots.sum(slot => slot.crows.count_ones())
}

// Roosts a crow on a shutter, or calls back the one that's there.
pub fn Round.toggle_crow(edit self, at: Size, shutter: Shutter) {
  require at < @slots.size
  spec before = (old @slots)[at]
  spec is_taken = before.crows & bit_of(shutter) != 0
  claim @flock == old @flock and @tower == old @tower and @nets == old @nets
  claim if fails {
    @slots == old @slots
  } else {
    @slots
      == (old @slots).with_item_at(at, Slot { ..before, crows: before.crows ^ bit_of(shutter) })
  }

  // These are the only reasons to refuse a crow.
  claim if @tower == town {
    fails Refusal.too_late
  } else if before.signal is none {
    fails Refusal.lost
  } else if @nets[@tower].shutters & bit_of(shutter) != 0 {
    fails Refusal.netted
  } else if @flock == 0 {
    fails Refusal.all_spent
  } else if not is_taken and old @free_crows() == 0 {
    fails Refusal.no_crows
  } else {
    succeeds
  }

  // The player is only told to call a crow back if there's one to call.
  claim if fails Refusal.no_crows { @slots.sum(slot => slot.crows.count_ones()) > 0 }

  // A crow can always be called back, and is then free again.
  claim if is_taken { succeeds }
  claim if succeeds {
    @free_crows() == old @free_crows() + if is_taken { 1 } else { -1 }
  }

  if @has_arrived() { fail Refusal.too_late }
  if @slots[at].signal is none { fail Refusal.lost }
  if @net_on(@tower).shutters & bit_of(shutter) != 0 { fail Refusal.netted }
  if @flock == 0 { fail Refusal.all_spent }
  changed = @slots[at].toggled(shutter)
  if changed.crows.count_ones() - @slots[at].crows.count_ones() > @free_crows() {
    fail Refusal.no_crows
  }

  @slots[at] = changed
}

fn Slot.toggled(self, shutter: Shutter) -> Slot {
  Slot { signal: @signal, crows: @crows ^ bit_of(shutter) }
}

// Sends every signal to the next tower.
pub fn Round.send(edit self) {
  require not @has_arrived()
  claim @tower == old @tower + 1 and @slots.size == old @slots.size and @nets == old @nets
  claim every at, slot in old @slots { @slots[at] == Slot { signal: slot.relayed() } }

  // However many crows there are, the next tower decodes what was shown. A lost signal stays lost.
  claim every at, slot in old @slots {
    @slots[at].signal == match slot.signal {
      some(sent) => golay.decode(golay.encode(sent) ^ slot.crows)?.signal
      none => none
    }
  }

  // It never changes more than three shutters to get a reading.
  claim every at, slot in old @slots {
    if @slots[at].signal is some(passed_on) {
      slot.signal is some(sent)
        and (golay.encode(passed_on) ^ golay.encode(sent) ^ slot.crows).count_ones() <= 3
    }
  }

  claim every at, slot in old @slots {
    if slot.crows.count_ones() <= 3 { @slots[at].signal == slot.signal }
  }

  claim every at, slot in old @slots {
    if slot.crows.count_ones() == 4 { @slots[at].signal is none }
  }

  // More than three crows always harm their signal. They're all spent, and the others all fly home.
  claim every at, slot in old @slots {
    (@slots[at].signal != slot.signal) == (slot.crows.count_ones() > 3)
  }

  claim @flock == old @flock - (old @slots).sum(slot => slot.harmful_crows())
  claim @free_crows() == @flock

  @flock -= @slots.sum(slot => slot.crows_spent())
  @slots = @slots.map(slot => Slot { signal: slot.relayed() })
  @tower += 1
}

// The round as it will be once this tower has sent it.
pub fn Round.sent(take self) -> Round {
  require not @has_arrived()

  @send()
  self
}

// The shutters that look shut from the next tower.
pub fn Slot.shown(self) -> Shutters? {
  claim if @signal is some(sent) { result == golay.encode(sent) ^ @crows } else { result is none }

  golay.encode(try @signal) ^ @crows
}

// What the next tower reads. It sees the shutters, and not the signal or the crows.
pub fn Slot.relayed(self) -> Signal? {
  claim if @shown() is some(seen) { result == golay.decode(seen)?.signal } else { result is none }
  claim if @crows.count_ones() <= 3 { result == @signal }
  claim if @crows.count_ones() == 4 { result is none }
  claim if @crows.count_ones() > 3 and @signal is not none { result != @signal }

  signal = try @signal
  proof if @crows.count_ones() == 4 { golay.four_crows_are_noticed(signal, @crows) }
  golay.decode(try @shown())?.signal
}

// Crows that did no harm fly home. The rest are chased off for the day.
pub fn Slot.crows_spent(self) -> Size {
  claim result <= @crows.count_ones()
  claim if @crows.count_ones() <= 3 { result == 0 }
  claim if @signal is not none { result == @harmful_crows() }

  if @relayed() == @signal { 0 } else { @crows.count_ones() }
}

pub spec fn Slot.harmful_crows(self) -> Int {
  if @crows.count_ones() > 3 { @crows.count_ones() } else { 0 }
}
