// The king's proclamations, what the crows would rather he said, and how a day is scored.
part days_proofs

import ./alphabet
import ./golay { Signal }
import ./round { Net, Round }

// The king's words and the crows' forgery have the same number of signals. Par is the fewest crows
// that make the forgery, and the flock is the usual one, before the hawk comes.
pub data Day {
  proclamation: List<Signal>,
  forgery: List<Signal>,
  flock: Size,
  par: Size,
  nets: [Net; round.town],
  advice: Text,
  triumph: Text,
} where proclamation.size == forgery.size, forgery.size > 0, par <= flock

pub const count = 5
pub type DayIndex = Int where 0 <= it < count

pub const all: [Day; count] = [
  Day {
    proclamation: alphabet.to_signals("FLY THE ROYAL HAWKS"),
    forgery: alphabet.to_signals("FRY THE ROYAL HAWKS"),
    flock: 8,
    par: 5,
    nets: [:bare, :bare, :bare],
    advice: "Roost on five of the eight shutters that differ from the sketch, and send.",
    triumph: "The cooks are puzzled, but loyal. The skies are clear by supper.",
  },
  Day {
    proclamation: alphabet.to_signals("SHOO THE CROWS"),
    forgery: alphabet.to_signals("FEED THE CROWS"),
    flock: 15,
    par: 14,
    nets: [:bare, :bare, :bare],
    advice: "Two signals to forge. Get each within three shutters of its sketch.",
    triumph: "The square is ankle-deep in breadcrumbs.",
  },
  Day {
    proclamation: alphabet.to_signals("LOCK EVERY BARN AT DUSK"),
    forgery: alphabet.to_signals("OPEN EVERY BARN AT DAWN"),
    flock: 24,
    par: 24,
    nets: [:middle, :right, :bottom],
    advice: "The keepers have hung nets. Pick the right tower for each signal.",
    triumph: "There will be barley for breakfast.",
  },
  Day {
    proclamation: alphabet.to_signals("BOW TO THE CROWN"),
    forgery: alphabet.to_signals("BOW TO THE CROWS"),
    flock: 10,
    par: 10,
    nets: [:left, :bottom, :right],
    advice: "No one tower will do. But a tower that's fooled passes its mistake on.",
    triumph: "The mayor doffs his hat to a chimney pot.",
  },
  Day {
    proclamation: alphabet.to_signals("KNEEL TO THE KING"),
    forgery: alphabet.to_signals("KNEEL TO THE CROW"),
    flock: 20,
    par: 20,
    nets: [:bare, :bare, :bare],
    advice: "One signal is 16 shutters out. The right five crows will halve that.",
    triumph: "A small crown has been ordered.",
  },
]

// Only signals that the crows want changed earn points. One is spoiled if it arrives unreadable, or
// as something that neither side meant. A forgery earns less if the raven helped, by marking it.
pub const forged_points = 20
pub const helped_points = 10
pub const spoiled_points = 6
pub const perfect_bonus = 50
pub const most_spare_points = 20

// `helped` counts those of the forged signals that the raven marked.
pub data Score { forged: Size, helped: Size, spoiled: Size, is_perfect: Bool, spare_crows: Size }

// How many crows the king's hawk tries to scare off each day.
pub type Hawk = Int where 0 <= it <= 5

// He stops at par, since every day's forgery has to stay within reach.
pub fn Day.scared_off(self, hawk: Hawk) -> Size {
  claim if @flock - hawk >= @par { result == hawk } else { @flock - result == @par }

  min(hawk, @flock - @par)
}

pub fn Day.start(self, hawk: Hawk = 0) -> Round {
  Round.new(@proclamation, @flock - @scared_off(hawk), @nets)
}

// Returns true if the crows want this signal changed.
pub fn Day.is_target(self, at: Size) -> Bool { @proclamation[at] != @forgery[at] }

// Scores what the town has read. `marked` has the place of each signal that the raven has marked.
pub fn Day.score(self, arrived: Round, marked: Set<Size> = Set()) -> Score {
  require arrived.slots.size == @forgery.size
  claim result.is_perfect == arrived.holds(@forgery)
  spec earned = points_for(result.forged, result.helped, result.spoiled)
  claim earned <= @worth(marked, @forgery.size)
  claim if result.is_perfect { earned == @worth(marked, @forgery.size) }

  var forged = 0, helped = 0, spoiled = 0, is_perfect = true
  for at, slot in arrived.slots {
    invariant is_perfect == every done in 0..at { arrived.slots[done].signal == @forgery[done] }
    invariant points_for(forged, helped, spoiled) <= @worth(marked, at)

    if slot.signal != @forgery[at] { is_perfect = false }
    if not @is_target(at) or slot.signal == @proclamation[at] { continue }
    if slot.signal == @forgery[at] { forged += 1 } else { spoiled += 1 }
    if slot.signal == @forgery[at] and marked.has(at) { helped += 1 }
  }

  Score { forged, helped, spoiled, is_perfect, spare_crows: arrived.flock }
}

// Spare crows only count after some mischief, so that it never pays to stay at home.
pub fn Score.points(self) -> Int {
  mischief =
    (@forged - @helped) * forged_points + @helped * helped_points + @spoiled * spoiled_points
  if mischief == 0 { return 0 }
  mischief + min(@spare_crows, most_spare_points) + if @is_perfect { perfect_bonus } else { 0 }
}
