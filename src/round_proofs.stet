// Why a proclamation arrives letter for letter. The game doesn't run this. It makes the same calls
// as a day's play does, so that one claim can reach from the palace's text to the town's.
part of round

pub data Move { at: Size, shutter: Shutter }

// Makes any moves at each tower in turn, and returns the town's text. Returns none if a signal is
// sent with more than three crows on it.
pub fn pass_along(text: Str, flock: Size, nets: [Net; town], moves: [List<Move>; town]) -> Text? {
  claim succeeds == alphabet.is_in_alphabet(text.bytes)
  claim if succeeds and result is some(arrived) {
    arrived.bytes == if text.size % 2 == 0 { text.bytes } else { text.bytes + [' '] }
  }

  signals = alphabet.to_signals(text)
  var round = Round.new(signals, flock, nets)
  for tower in 0..town {
    for move in moves[tower] {
      invariant round.tower == tower and round.holds(signals)

      if move.at < round.slots.size {
        round.toggle_crow(move.at, move.shutter) catch _ {}
      }
    }

    if round.slots.any(slot => slot.crows.count_ones() > 3) { return none }
    round.send()
  }

  arrived = round.text()
  prove every at in 0..arrived.size { arrived.bytes[at] == (text.bytes.get(at) else ' ') }

  arrived
}
