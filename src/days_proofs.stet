// Why it always pays to make the whole forgery.
part of days

// This holds however many crows either play has left.
pub proof fn a_perfect_forgery_wins(day: Day, perfect: Round, other: Round, marked: Set<Size>) {
  require day.proclamation != day.forgery, other.slots.size == day.forgery.size
  require perfect.holds(day.forgery), not other.holds(day.forgery)
  claim day.score(perfect, marked).points() > day.score(other, marked).points()
}

spec fn points_for(forged: Int, helped: Int, spoiled: Int) -> Int {
  (forged - helped) * forged_points + helped * helped_points + spoiled * spoiled_points
}

// What the day's first `size` signals earn if they all arrive as the crows want.
spec fn Day.worth(self, marked: Set<Size>, size: Int) -> Int {
  claim result >= 0
  claim if result == 0 and size <= @forgery.size {
    every at in 0..size { @proclamation[at] == @forgery[at] }
  }

  if size <= 0 or size > @forgery.size { return 0 }
  at = size - 1
  if @proclamation[at] == @forgery[at] { return @worth(marked, at) }
  @worth(marked, at) + if marked.has(at) { helped_points } else { forged_points }
}
