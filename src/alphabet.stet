// The telegraph's alphabet has 64 letters of six bits each, so a signal carries two.
import ./golay { Signal }

const letters = ` ABCDEFGHIJKLMNOPQRSTUVWXYZ0123456789.,:;!?'"-+*/=()[]<>&@#$%^_~`
const letter_bits = 6

// What a tower writes down for an unreadable signal. No signal spells it.
pub const blot = "▒▒"

pub data NotInAlphabet { byte: u8 }

pub fn has(letter: Char) -> Bool { letters.chars.any(known => known == letter) }

// If the text has an odd number of letters, the last signal ends in a space.
pub fn to_signals(text: Str) -> List<Signal> {
  claim succeeds == is_in_alphabet(text.bytes)
  claim if succeeds {
    result.size == (text.size + 1) / 2
      and every at, signal in result { letters_of(signal) == pair_at(text.bytes, at) }
  }

  var signals = List<Signal>()
  for at in 0..text.size.ceil_div(2) {
    second = text.bytes.get(2 * at + 1) else ' '
    signals.push(signal_of(text.bytes[2 * at], second))
  }

  signals
}

fn signal_of(first: u8, second: u8) -> Signal {
  claim succeeds == (letters.bytes.has(first) and letters.bytes.has(second))
  claim if succeeds { letters_of(result) == (first, second) }

  (code_of(first) << letter_bits) | code_of(second)
}

fn code_of(byte: u8) -> u32 {
  u32(letters.bytes.find(byte) else fail NotInAlphabet { byte })
}

// Returns a signal's two letters, or a blot for one that was unreadable.
pub fn spell(signal: Signal?) -> Text {
  claim if signal is some(bits) {
    result.size == 2 and (result.bytes[0], result.bytes[1]) == letters_of(bits)
  } else {
    result == blot
  }

  bits = signal else return blot
  "{Char(letters[bits >> letter_bits])}{Char(letters[bits % (1 << letter_bits)])}"
}

pub fn to_text(signals: [Signal?]) -> Text {
  claim if every signal in signals { signal is not none } {
    result.size == 2 * signals.size and every at, signal in signals {
      signal is some(bits) and letters_of(bits) == pair_at(result.bytes, at)
    }
  }

  var text = ""
  for signal in signals { text.add(spell(signal)) }

  text
}

pub spec fn is_in_alphabet(text: [u8]) -> Bool {
  every byte in text { letters.bytes.has(byte) }
}

pub spec fn letters_of(signal: Signal) -> (u8, u8) {
  (letters.bytes[signal / 64], letters.bytes[signal % 64])
}

// The two letters that one signal carries, with a space for any that's past the end.
pub spec fn pair_at(text: [u8], at: Int) -> (u8, u8) {
  (text.get(2 * at) else ' ', text.get(2 * at + 1) else ' ')
}
