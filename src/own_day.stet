// Makes a day from the player's own words and nets.
import ./alphabet
import ./days { Day }
import ./golay { Signal }
import ./round { Net, town }
import ./ways

pub const most_letters = 60
const crows_over_par = 3

// Each text is named by the option that gives it.
pub type Words = say | want

pub type Problem =
  | empty(Words)
  | too_long(Words)
  | not_in_alphabet(Words, Char)
  | same_texts
  | bad_nets

pub fn Problem.message(self) -> Text {
  match self {
    :empty(words) => "--{words.name} is empty"
    :too_long(words) => "--{words.name} is too long: it may have {most_letters} characters"
    :not_in_alphabet(words, stray) =>
      "--{words.name} has \"{stray}\", which isn't in the telegraph's alphabet"
    :same_texts => "--say and --want come out the same, so there's nothing to forge"
    :bad_nets => "--nets takes three nets with commas between, each one of {Net.all.map(net => net.name).join(", ")}"
  }
}

pub fn make(say: Str, want: Str, nets: [Net; town]) -> Day {
  claim if succeeds {
    result.par == ways.par(result.proclamation, result.forgery, nets)
      and result.flock == result.par + 3
      and result.nets == nets
  }

  (said, wanted) = (capitals_of(say, :say), capitals_of(want, :want))
  size = max(said.size, wanted.size)
  proclamation = signals_of(said.pad_end(size))
  forgery = signals_of(wanted.pad_end(size))
  if proclamation == forgery { fail Problem.same_texts }

  par = ways.par(proclamation, forgery, nets) else panic("no three nets rule out a forgery")
  Day {
    proclamation,
    forgery,
    flock: par + crows_over_par,
    par,
    nets,
    advice: "Par is {par} crows. Press a to ask the old raven about a signal.",
    triumph: "The town believes every word.",
  }
}

fn capitals_of(text: Str, words: Words) -> Text {
  if text.is_empty() { fail Problem.empty(words) }
  if text.char_count() > most_letters { fail Problem.too_long(words) }
  capitals = text.upper_ascii()
  for letter in capitals.chars {
    if not alphabet.has(letter) { fail Problem.not_in_alphabet(words, letter) }
  }

  capitals
}

fn signals_of(capitals: Str) -> List<Signal> {
  alphabet.to_signals(capitals) catch _ { panic("its letters have been checked") }
}

// Reads a list such as "left,bare,bottom".
pub fn parse_nets(list: Str) -> [Net; town] {
  [some(first), some(second), some(third)] =
    list.split(',').map(name => Net.from_name(name)) else fail Problem.bad_nets
  [first, second, third]
}
