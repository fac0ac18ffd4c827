import ./round { no_nets }

fn texts_of(own: Day) -> List<Text> {
  [own.proclamation, own.forgery].map(signals => signals.map(s => alphabet.spell(s)).join(""))
}

test "small letters count as capitals, and the flock is par plus three" {
  own = make("Tax the poor", "Tax the rich", no_nets)
  expect texts_of(own) == ["TAX THE POOR", "TAX THE RICH"] and own.par == 14 and own.flock == 17

  netted = make("Tax the poor", "Tax the rich", parse_nets("right,right,right"))
  expect netted.par == 20 and netted.flock == 23
}

test "the shorter text is filled out with spaces" {
  expect texts_of(make("No pie", "No pie tax", no_nets)) == ["NO PIE    ", "NO PIE TAX"]
  expect texts_of(make("caw", " ", no_nets)) == ["CAW ", "    "]
}

test "a text has 1 to 60 characters" {
  expect make("A".repeat(60), "B", no_nets).forgery.size == 30
  expect make("", "A", no_nets) fails :empty(:say)
  expect make("A", "", no_nets) fails :empty(:want)
  expect make("A".repeat(61), "B", no_nets) fails :too_long(:say)
  expect make("A", "B".pad_end(61), no_nets) fails :too_long(:want)
}

test "a character outside the alphabet is refused as it was typed" {
  stray = each('É', 'é', 'ß', '|', '\t', '▒', '`')
  expect make("{"A".repeat(59)}{stray}", "B", no_nets) fails Problem.not_in_alphabet(:say, stray)
  expect make("B", "{stray}", no_nets) fails Problem.not_in_alphabet(:want, stray)
}

test "any text is taken just if it fits the alphabet" (text: Text) {
  punctuation = ` .,:;!?'"-+*/=()[]<>&@#$%^_~`
  fits = text.bytes.all(byte => byte.is_letter() or byte.is_digit() or punctuation.has(byte))
  is_taken = (capitals_of(text, :say).size == text.size) catch _ { false }
  expect is_taken == (fits and 1 <= text.size <= 60)
}

test "texts that come out the same are refused" {
  expect make("Hi", each("Hi", "hI", "HI ", "HI  "), no_nets) fails :same_texts
}

test "there have to be three known nets, which are in the order of the towers" {
  expect parse_nets("left,bare,bottom") == [:left, :bare, :bottom]
  expect make("A", "B", parse_nets("middle,right,bare")).nets == [:middle, :right, :bare]

  list =
    each("", "left,right", "left,top,bare", "left,left,left,left", "left,left,left,", "left,,left")
  expect parse_nets(list) fails :bad_nets
}
