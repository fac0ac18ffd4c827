import ./days { Day }
import ./planner
import ./round { Sender, no_nets }

fn played_by_the_raven(day: Day) -> Round {
  play_as_told(day.proclamation, day.forgery, day.flock, day.nets)
}

test "following the raven forges each of the five days for par" {
  (index, par) = each((0, 5), (1, 14), (2, 24), (3, 10), (4, 20))
  day = days.all[index]
  arrived = played_by_the_raven(day)
  expect day.score(arrived).is_perfect and day.flock - arrived.flock == par
}

test "following the raven forges any day, with not a crow to spare" (
  proclamation: [Signal; 2],
  forgery: [Signal; 2],
  nets: [Net; town],
) {
  flock = ways.par(proclamation, forgery, nets) else panic("it can't be forged")
  day = Day {
    proclamation: proclamation[..],
    forgery: forgery[..],
    flock,
    par: flock,
    nets,
    advice: "",
    triumph: "",
  }

  arrived = played_by_the_raven(day)
  expect day.score(arrived).is_perfect and arrived.flock == 0
}

// One signal at the given tower, with as many of these crows on it as the net and flock allow.
fn round_at(tower: Int, signal: Signal, flock: Size, nets: [Net; town], crows: Shutters) -> Round {
  var round = Round.new([signal], flock, nets)
  for _ in 0..tower { round.send() }
  for shutter in 0..golay.shutter_count {
    if crows & bit_of(shutter) != 0 {
      round.toggle_crow(0, shutter) catch _ {}
    }
  }

  round
}

// The most of the signal's crows that a way of `in_all` crows can keep, if any uses this tower.
fn most_kept(round: Round, signal: Signal, wanted: Signal, in_all: Int) -> Int? {
  var kept = List<Int>()
  for n in 0..golay.signal_count {
    next = Signal(n)
    here = planner.jam_between(signal, next, round.nets[round.tower])?.count_ones() else continue
    if next == signal or here > in_all { continue }
    later = planner.fewest_crows(next, wanted, round.nets[round.tower + 1..], in_all - here)
    if later == in_all - here {
      differing = golay.encode(signal) ^ golay.encode(next)
      kept.push(min(here, (differing & round.slots[0].crows).count_ones()))
    }
  }

  kept.max()
}

type SmallFlock = Int where 0 <= it <= 24

test "the raven answers as a plain search does" (
  tower: Sender,
  signal: Signal,
  wanted: Signal,
  flock: SmallFlock,
  nets: [Net; town],
  crows: Shutters,
) {
  round = round_at(tower, signal, flock, nets, crows)
  answer = ask(round, 0, wanted)
  if signal == wanted {
    expect answer is :as_wanted
    return
  }

  fewest = planner.fewest_crows(signal, wanted, nets[tower..]) else {
    expect answer is :netted
    return
  }

  if fewest > flock {
    expect answer == :too_few_crows(fewest, flock)
  } else if most_kept(round, signal, wanted, fewest) is some(kept) {
    :roost(marks, in_all, strays) = answer else panic("he marked nothing")
    next = Slot { signal, crows: marks }.relayed() else panic("his marks blot the signal")
    expect in_all == fewest and next != signal and marks & nets[tower].shutters == 0
    expect planner.fewest_crows(next, wanted, nets[tower + 1..]) == fewest - marks.count_ones()
    expect (marks & round.slots[0].crows).count_ones() == kept
    expect strays == round.slots[0].crows.count_ones() - kept
  } else {
    expect answer == :wait(round.slots[0].crows.count_ones())
  }
}

test "marks that have been filled are given again" (
  signal: Signal,
  wanted: Signal,
  nets: [Net; town],
) {
  var round = Round.new([signal], 24, nets)
  answer = ask(round, 0, wanted)
  if answer is :roost(marks, _, _) { roost_on(edit round, 0, marks) }
  expect ask(round, 0, wanted) == answer
}

test "a lost signal comes before any other answer" {
  var round = round_at(0, 7, 4, no_nets, 0b1111)
  round.send()
  expect ask(round, 0, each(7, 8)) is :lost
}

test "crows that are roosting count as part of the flock" {
  round = round_at(0, 0, 5, no_nets, 0b11111 << 19)
  expect round.free_crows() == 0 and ask(round, 0, 1) is :roost(_, 5, _)
  expect ask(round_at(0, 0, 4, no_nets, 0), 0, 1) == :too_few_crows(5, 4)
}
