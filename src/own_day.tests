import ./planner
import ./player { follow_the_raven, play_plans, screen_of, started_own }
import ./round { no_nets }
import ./screens

fn texts_of(own: Day) -> List<Text> {
  [own.proclamation, own.forgery].map(signals => signals.map(s => alphabet.spell(s)).join(""))
}

test "small letters count as capitals, and the flock is par plus three" {
  own = make("Tax the poor", "Tax the rich", no_nets)
  expect texts_of(own) == ["TAX THE POOR", "TAX THE RICH"] and own.par == 14 and own.flock == 17

  netted = make("Tax the poor", "Tax the rich", parse_nets("right,right,right"))
  expect netted.par == 20 and netted.flock == 23
}

test "the shorter text is filled out with spaces" {
  expect texts_of(make("No pie", "No pie tax", no_nets)) == ["NO PIE    ", "NO PIE TAX"]
  expect texts_of(make("caw", " ", no_nets)) == ["CAW ", "    "]
}

test "a text has 1 to 60 characters" {
  expect make("A".repeat(60), "B", no_nets).forgery.size == 30
  expect make("", "A", no_nets) fails :empty(:say)
  expect make("A", "", no_nets) fails :empty(:want)
  expect make("A".repeat(61), "B", no_nets) fails :too_long(:say)
  expect make("A", "B".pad_end(61), no_nets) fails :too_long(:want)
}

test "a character outside the alphabet is refused as it was typed" {
  stray = each('É', 'é', 'ß', '|', '\t', '▒', '`')
  expect make("{"A".repeat(59)}{stray}", "B", no_nets) fails Problem.not_in_alphabet(:say, stray)
  expect make("B", "{stray}", no_nets) fails Problem.not_in_alphabet(:want, stray)
}

test "any text is taken just if it fits the alphabet" (text: Text) {
  punctuation = ` .,:;!?'"-+*/=()[]<>&@#$%^_~`
  fits = text.bytes.all(byte => byte.is_letter() or byte.is_digit() or punctuation.has(byte))
  is_taken = (capitals_of(text, :say).size == text.size) catch _ { false }
  expect is_taken == (fits and 1 <= text.size <= 60)
}

test "texts that come out the same are refused" {
  expect make("Hi", each("Hi", "hI", "HI ", "HI  "), no_nets) fails :same_texts
}

test "there have to be three known nets, which are in the order of the towers" {
  expect parse_nets("left,bare,bottom") == [:left, :bare, :bottom]
  expect make("A", "B", parse_nets("middle,right,bare")).nets == [:middle, :right, :bare]

  list =
    each("", "left,right", "left,top,bare", "left,left,left,left", "left,left,left,", "left,,left")
  expect parse_nets(list) fails :bad_nets
}

test "a day of your own has its heading, and advice that gives the par and the raven's key" {
  (say, want, nets, signals, par) = each(
    ("Tax the poor", "Tax the rich", "bare,bare,bare", 6, 14),
    ("Tax the poor", "Tax the rich", "right,right,right", 6, 20),
    ("No pie", "No pie tax", "bare,bare,bare", 5, 10),
    ("No pie", "No pie tax", "left,left,left", 5, 15),
  )
  playing = started_own(say, want, nets)
  screen = screen_of(playing)
  expect screen.heading().ends_with("   Your own day   Score 0")
    and screen.row(screens.signal_number_row).ends_with(" of {signals}")
  expect screen.message() == " Par is {par} crows. Press a to ask the old raven about a signal."
  expect screen_of(playing).figure("Free crows") == par + 3
}

test "a day of your own ends with its par and the crows spent, and leads only to the same day" {
  var playing = started_own("Tax the poor", "Tax the rich")
  expect screen_of(playing).row(screens.said_row) == " The king said     T A X   T H E   P O O R"
  plans = planner.forgery_plans(playing.day())
  expect plans.map(plan => planner.cost(plan)) == [0, 0, 0, 0, 5, 9]
  play_plans(edit playing, plans)
  expect screen_of(playing).reckoning() == [
    `Hear ye, hear ye! "TAX THE RICH"`,
    "The town believes every word.",
    "Signals forged        2",
    "Signals spoiled       0",
    "Par                  14",
    "Crows spent          14",
    "Spare crows           3",
    "Points, with bonus   93",
  ]

  expect screen_of(playing).keys() == " r play this day again  q quit"
  before = copy playing
  playing.act(:confirm)
  expect playing == before

  playing.act(:restart)
  expect screen_of(playing).figure("Free crows") == 17
  follow_the_raven(edit playing)
  expect screen_of(playing).figure("Points") == 73
  expect screen_of(playing).heading().ends_with("Your own day   Score 93")
}

test "crows that fly home aren't spent, and the spaces that filled out a text aren't cried" {
  var playing = started_own("No pie", "No pie tax")
  play_plans(edit playing, [[each(0, 0b111), 0, 0]])
  expect screen_of(playing).reckoning() == [
    `Hear ye, hear ye! "NO PIE"`,
    "It arrived letter for letter. The king is pleased.",
    "Signals forged        0",
    "Signals spoiled       0",
    "Par                  10",
    "Crows spent           0",
    "Spare crows          13",
    "Points                0",
  ]
}
