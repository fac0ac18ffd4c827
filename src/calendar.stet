// Which day is being played, and what follows it.
import ./days { Day, DayIndex }

// One of the game's five days, or a day of the player's own.
pub type Today = numbered(DayIndex) | own(Day)

pub type Sequel = next_day(Today) | finale | nothing

pub fn Today.day(self) -> read Day {
  match self {
    :numbered(index) => days.all[index]
    :own(day) => day
  }
}

pub fn Today.title(self) -> Text {
  match self {
    :numbered(index) => "Day {index + 1} of {days.count}"
    :own(_) => "Your own day"
  }
}

// What the player can go on to from this day's reckoning.
pub fn Today.sequel(self) -> Sequel {
  match self {
    :numbered(index) => :next_day(:numbered(DayIndex.of(index + 1) else return :finale))
    :own(_) => :nothing
  }
}

pub fn Today.shows_par(self) -> Bool { self is :own(_) }
