// Why the survey's counts are those of a tower that reads one word at a time.
part of survey

spec fn shows(lanes: Lanes, wanted: Outcome, jam: Shutters, batch: Int) -> Bool {
  every lane in 0..64 {
    has_lane(lanes, lane) == (outcome(batch * 64 + lane, jam) == wanted)
  }
}

proof fn lanes_show_outcomes(
  jam: Shutters,
  batch: Int,
  readings: golay.Readings<batch_size>,
  unchanged: Lanes,
) {
  require 0 <= batch < batch_count

  spec shown = codewords[batch]

  require every lane in 0..64 {
    readings.at(lane) == golay.trap_in_halves(
      shown.signals.at(lane).xor(golay.signal_half(jam)),
      shown.checks.at(lane).xor(golay.check_half(jam)),
    )
  }

  require every lane in 0..64 {
    has_lane(unchanged, lane) == readings.signals.at(lane).xor(shown.signals.at(lane)).is_clear()
  }

  claim shows(unchanged & ~readings.unreadable, :right, jam, batch)
  claim shows(readings.unreadable, :unreadable, jam, batch)
  claim shows(~unchanged & ~readings.unreadable, :fooled, jam, batch)

  batches_hold_the_codewords(batch)
  prove every lane in 0..64 {
    outcome(batch * 64 + lane, jam)
      == if has_lane(readings.unreadable, lane) {
        :unreadable
      } else if has_lane(unchanged, lane) {
        :right
      } else {
        :fooled
      }
  } by {
    a_lane_reads_as_a_tower(u32(batch * 64 + lane), jam)
    halves_differ(readings.signals.at(lane), u32(batch * 64 + lane))
  }
}

proof fn batches_hold_the_codewords(batch: Int) {
  require 0 <= batch < batch_count
  claim every lane in 0..64 {
    codewords[batch].signals.at(lane) == golay.signal_half(golay.encode(u32(batch * 64 + lane)))
  } by {
    cases batch
  }

  claim every lane in 0..64 {
    codewords[batch].checks.at(lane) == golay.check_half(golay.encode(u32(batch * 64 + lane)))
  }
}

proof fn a_lane_reads_as_a_tower(signal: golay.Signal, jam: Shutters) {
  spec shown = golay.encode(signal)
  claim golay.trap_in_halves(
    golay.signal_half(shown).xor(golay.signal_half(jam)),
    golay.check_half(shown).xor(golay.check_half(jam)),
  )?.bits() == golay.decode(shown ^ jam)?.signal

  prove golay.signal_half(shown).xor(golay.signal_half(jam))
    == golay.signal_half(shown ^ jam) by bits
  prove golay.check_half(shown).xor(golay.check_half(jam)) == golay.check_half(shown ^ jam) by bits
  golay.halves_agree_with_the_tower(shown ^ jam)
}

proof fn halves_differ(half: halves.Half, signal: golay.Signal) {
  claim half.xor(golay.signal_half(golay.encode(signal))).is_clear()
    == (half.bits() == signal) by bits
}

proof fn lanes_are_counted(jam: Shutters, batch: Int, lanes: Lanes, wanted: Outcome) {
  require 0 <= batch < batch_count, shows(lanes, wanted, jam, batch)
  claim count_of(wanted, jam, batch * 64 + 64)
    == count_of(wanted, jam, batch * 64) + lanes.count_ones()

  first_lanes_are_counted(jam, batch, lanes, wanted, 64)
}

proof fn first_lanes_are_counted(
  jam: Shutters,
  batch: Int,
  lanes: Lanes,
  wanted: Outcome,
  end: Int,
) {
  require 0 <= batch < batch_count, shows(lanes, wanted, jam, batch), 0 <= end <= 64
  claim count_of(wanted, jam, batch * 64 + end)
    == count_of(wanted, jam, batch * 64) + ones_below(lanes, end)

  if end > 0 {
    first_lanes_are_counted(jam, batch, lanes, wanted, end - 1)
    one_more_lane(lanes, end - 1)
  }
}

spec fn ones_below(lanes: Lanes, end: Int) -> Int {
  if 0 <= end < 64 { (lanes & ((u64(1) << end) -% 1)).count_ones() } else { lanes.count_ones() }
}

proof fn one_more_lane(lanes: Lanes, lane: Int) {
  require 0 <= lane < 64
  claim ones_below(lanes, lane + 1) == ones_below(lanes, lane) + Int(has_lane(lanes, lane)) by {
    cases lane
  }
}
