// The telegraph's alphabet has 64 letters of six bits each, so a signal carries two.
import ./golay { Signal }

const letters = ` ABCDEFGHIJKLMNOPQRSTUVWXYZ0123456789.,:;!?'"-+*/=()[]<>&@#$%^_~`
const letter_bits = 6

// What a tower writes down for an unreadable signal. No signal spells it.
pub const blot = "▒▒"

pub data NotInAlphabet { byte: u8 }

// If the text has an odd number of letters, the last signal ends in a space.
pub fn to_signals(text: Str) -> List<Signal> {
  var signals = List<Signal>()
  for pair in text.bytes.chunks(2) {
    second = pair.get(1) else ' '
    signals.push((code_of(pair[0]) << letter_bits) | code_of(second))
  }

  signals
}

fn code_of(byte: u8) -> u32 {
  u32(letters.bytes.find(byte) else fail NotInAlphabet { byte })
}

// Returns a signal's two letters, or a blot for one that was unreadable.
pub fn spell(signal: Signal?) -> Text {
  bits = signal else return blot
  "{Char(letters[bits >> letter_bits])}{Char(letters[bits % (1 << letter_bits)])}"
}
