pub const no_nets: [Net; town] = [:bare, :bare, :bare]

// Any tower but the town.
pub type Sender = Int where 0 <= it < town

fn round_of(text: Str, flock: Size, nets: [Net; town] = no_nets) -> Round {
  Round.new(alphabet.to_signals(text), flock, nets)
}

fn Round.roost(edit self, at: Size, shutters: [Shutter]) {
  for shutter in shutters { @toggle_crow(at, shutter) }
}

test "three crows on every signal at every tower change nothing, and all fly home" (
  signals: List<Signal>,
  shutters: [Shutter; 9],
) {
  var round = Round.new(signals, 3 * signals.size, no_nets)
  for tower in 0..town {
    for at in 0..signals.size { round.roost(at, shutters[3 * tower..3 * tower + 3]) }
    round.send()
  }

  expect round.has_arrived() and round.free_crows() == 3 * signals.size
  expect round.slots == signals.map(signal => Slot { signal })
}

test "a proclamation of odd length arrives with a space after it" {
  three = [Move { at: 1, shutter: 0 }, Move { at: 1, shutter: 9 }, Move { at: 1, shutter: 23 }]
  expect pass_along("CAW", 9, no_nets, [three, three, three]) == "CAW "
  expect pass_along("CAW", 9, no_nets, [[], three + [Move { at: 1, shutter: 1 }], []]) is none
}

test "four crows blot one signal for good" {
  var round = round_of("ABCDEF", 9)
  round.roost(1, [0, 7, 15, 23])
  round.send()
  expect round.text() == "AB▒▒EF" and round.flock == 5
  expect round.toggle_crow(1, 0) fails :lost
  round.send()
  round.send()
  expect round.text() == "AB▒▒EF"
  expect round.toggle_crow(0, 0) fails :too_late
}

test "five crows fool a tower, which passes its mistake on" {
  // Two spaces are all zeros, and " A" has shutters 11, 12, 16, 17, 18, 20, 22 and 23 shut.
  var round = round_of("  ", 5)
  round.roost(0, [11, 12, 16, 17, 18])
  round.send()
  round.send()
  expect round.text() == " A" and round.flock == 0
}

test "crows on every shutter show another codeword, which is passed on as it is" {
  var round = round_of("AB  ", 24)
  round.roost(1, List.filled_by(24, shutter => shutter))
  round.send()
  expect round.text() == "AB~~"
}

test "a sending spends the crows that did harm, and no others" {
  var round = round_of("ABCDEFGH", 20)
  round.roost(0, [0, 1, 2])
  round.roost(1, [0, 1, 2, 3])
  round.roost(3, [0, 1, 2, 3, 4])
  expect round.free_crows() == 8
  round.send()
  expect round.text().starts_with("AB▒▒EF") and round.flock == 11 and round.free_crows() == 11
}

test "a crow has to be called back before it can roost elsewhere" {
  var round = round_of("ABCD", 2)
  round.roost(0, [1, 2])
  expect round.toggle_crow(1, 1) fails :no_crows
  round.toggle_crow(0, 2)
  round.toggle_crow(1, 1)
  expect round.slots.map(slot => slot.crows) == [bit_of(1), bit_of(1)] and round.free_crows() == 0
}

test "each net covers the shutters that its title names" {
  for shutter in 0..golay.shutter_count {
    (row, column) = (shutter / 6, shutter % 6)
    covering = Net.all.filter(net => net.shutters & bit_of(shutter) != 0).map(net => net.title)
    across = ["left netted", "middle netted", "right netted"][column / 2]
    expect covering == if row == 3 { [across, "bottom netted"] } else { [across] }
  }
}

test "a net covers part of one tower" {
  var round = round_of("AB", 9, [:left, :bottom, :bare])
  expect round.toggle_crow(0, each(0, 7, 19)) fails :netted
  round.roost(0, [2, 23])
  round.send()
  expect round.toggle_crow(0, 23) fails :netted
  round.roost(0, [0, 17])
  expect round.free_crows() == 7
}
