// Works out where to roost crows to make a forgery.
import ./days { Day }
import ./golay { Shutters, Signal }
import ./round { Net }

// The crows to roost on one signal at each tower.
pub type Plan = [Shutters; round.town]

pub fn cost(plan: Plan) -> Int { plan.sum(jam => jam.count_ones()) }

// Returns the fewest crows that make the next tower read `to` for `from`, if the net allows it.
pub fn jam_between(from: Signal, to: Signal, net: Net) -> Shutters? {
  differing = golay.encode(from) ^ golay.encode(to)
  if (differing & net.shutters).count_ones() > 3 { return none }

  var jam = differing & ~net.shutters
  while jam != 0 and (differing ^ jam).count_ones() < 3 { jam &= jam - 1 }
  jam
}

// Searches the ways to forge a signal at one tower, or at two by way of any other signal.
pub fn cheapest_plan(from: Signal, to: Signal, nets: [Net; round.town]) -> Plan {
  var plans = List<Plan>()
  for n in 0..golay.signal_count {
    for (first, second) in [(0, 1), (0, 2), (1, 2)] {
      var plan: Plan = [0, 0, 0]
      plan[first] = jam_between(from, u32(n), nets[first]) else continue
      plan[second] = jam_between(u32(n), to, nets[second]) else continue
      plans.push(plan)
    }
  }

  plans.min_by(plan => cost(plan)) else panic("that signal can't be forged")
}

pub fn forgery_plans(day: Day) -> List<Plan> {
  List.filled_by(day.forgery.size, at => {
    cheapest_plan(day.proclamation[at], day.forgery[at], day.nets)
  })
}

// The fewest crows that forge a signal over towers with these nets, found by following every signal
// that each tower could be made to read. It gives up on ways of more than `most` crows.
pub fn fewest_crows(from: Signal, to: Signal, nets: [Net], most: Int = 63) -> Int? {
  [net, ..] = nets else return if from == to { 0 } else { none }
  if nets.size == 1 { return jam_between(from, to, net)?.count_ones() }

  var fewest: Int? = none
  for n in 0..golay.signal_count {
    here = jam_between(from, u32(n), net)?.count_ones() else continue
    allowed = min((fewest else most + 1) - 1, most) - here
    if allowed < 0 { continue }
    if fewest_crows(u32(n), to, nets[1..], allowed) is some(later) and later <= allowed {
      fewest = here + later
    }
  }

  fewest
}
