import ./alphabet
import ./days
import ./planner
import ./round { no_nets }

fn par_of(said: Str, wanted: Str, net: Net) -> Size? {
  par(alphabet.to_signals(said), alphabet.to_signals(wanted), [net; town])
}

test par_of {
  "TAX THE POOR", "TAX THE RICH", :bare  => 14
  "TAX THE POOR", "TAX THE RICH", :right => 20
  "NO PIE    ", "NO PIE TAX", :bare      => 10
  "NO PIE    ", "NO PIE TAX", :left      => 15
  "NO PIE", "NO PIE", :left              => 0
}

test "the dearest change takes five crows at each of three towers" {
  expect par_of("A".repeat(60), "_".repeat(60), :bare) == 450
}

test "the five days have these pars" {
  expect days.all.map(day => par(day.proclamation, day.forgery, day.nets) else 0)
    == [5, 14, 24, 10, 20]
}

test "par for one signal is what a plain search finds" (
  said: Signal,
  wanted: Signal,
  nets: [Net; town],
) {
  expect par([said], [wanted], nets) == planner.fewest_crows(said, wanted, nets)
}

// The order of the towers makes no difference to par, so this tries each set of nets in one order.
test "no three nets rule out any forgery" {
  every_signal = List.filled_by(signal_count, n => Signal(n))
  for first in 0..Net.all.size {
    for second in first..Net.all.size {
      for third in second..Net.all.size {
        nets = [Net.all[first], Net.all[second], Net.all[third]]
        expect par(List.filled(signal_count, Signal(0)), every_signal, nets) is not none
      }
    }
  }
}

test "a play that wastes crows can still forge, but not for less than par" {
  // Five of the shutters of " A" turn two spaces into it, and a sixth does no harm.
  shutters = [11, 12, 16, 17, 18, 20][..each(5, 6)]
  moves = shutters.map(shutter => Move { at: 0, shutter })
  arrived = play_any_way([0], [1], 9, no_nets, [[], moves, []])
  expect arrived.text() == " A" and 9 - arrived.flock == shutters.size
  expect par([0], [1], no_nets) == 5
}
