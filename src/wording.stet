// Chooses the words and figures of each scene. view.stet decides where they go.
import ./alphabet
import ./art { tower_names }
import ./days
import ./game { Game, Scene }
import ./golay { Shutters, Signal }
import ./keeper { Keeper, Look, Parity }
import ./round { Slot }

// The line above the keys. A notice is a refusal or the raven's words.
pub data Message { text: Text, kind: MessageKind }
pub type MessageKind = advice | notice | outcome

pub const title = "CROWS ON THE SHUTTER TELEGRAPH"

pub const rules = """
  The king's words go from tower to tower, two letters at a time, on
  twenty-four shutters. Your crows jam the shutters that they roost on
  the wrong way, and the next tower has to work out what was meant.

    3 crows or fewer   The tower puts it right. Your crows fly home.
    4 crows            The tower notices, and the signal is lost.
    5 crows or more    The tower may be fooled...

  The crows have sketched the signals that they would rather send. Get
  a signal within three shutters of its sketch, and the next tower
  will kindly "correct" the rest.

  A forged signal scores {days.forged_points}. Spoiling one that the crows want changed
  scores {days.spoiled_points}, and spoiling any other scores nothing. If you score, each
  spare crow adds 1, up to {days.most_spare_points} in all, and a perfect forgery adds {days.perfect_bonus}.

  Press a to ask the old raven about a signal. Once he has marked its
  shutters, forging it scores {days.helped_points}. His other answers are free.
  """

pub const rules_keys = "enter play  q quit"

const lost_signal_advice =
  "No crow can mend a lost signal. Choose another, or press r to start again."

pub fn status(playing: Game) -> Text {
  scared = if playing.scared_off() > 0 { "   Scared off {playing.scared_off()}" } else { "" }
  "{playing.today.title()}{scared}   Score {playing.shown_points()}"
}

pub fn keys(playing: Game) -> Str {
  match playing.scene {
    :roosting => "arrows  space crow  tab/[/] signal  a raven  s send  r restart  ? help  q quit"
    :watching(_) => "enter go on  s skip to the next tower  q quit"
    :reckoning if playing.today.sequel() is :nothing => "r play this day again  q quit"
    :reckoning => "enter go on  r play this day again  q quit"
    :finale => "r play the last day again  q quit"
  }
}

pub fn sender_title(playing: Game) -> Text {
  "{tower_names[playing.round.tower]}: {quoted(playing.selected_slot().signal)}"
}

pub fn sketch_title(playing: Game) -> Text { "The sketch: {quoted(playing.wanted_signal())}" }

pub fn roosting_panel(playing: Game) -> List<Text> {
  (slot, marks) = (playing.selected_slot(), playing.selected_marks())
  var lines: List<Text> = ["Signal {playing.selected + 1} of {playing.round.slots.size}", ""]
  if slot.shown() is some(shut) {
    unlike = shut ^ golay.encode(playing.wanted_signal())
    lines.push(figure("Unlike the sketch", unlike.count_ones()))
    lines.push(figure("Crows on this signal", slot.crows.count_ones()))
    if marks != 0 { lines.push(figure("Raven's marks ▲", marks.count_ones())) }
  }

  lines.push(figure("Free crows", playing.round.free_crows()))
  lines
}

pub fn roosting_message(playing: Game) -> Message {
  if not playing.notice.is_empty() {
    Message { text: playing.notice, kind: :notice }
  } else if playing.selected_slot().signal is none {
    Message { text: lost_signal_advice, kind: :advice }
  } else {
    Message { text: playing.day().advice, kind: :advice }
  }
}

pub fn reader_title(playing: Game, working: Keeper) -> Text {
  letters = if working.is_done { quoted(working.reading()?.signal) } else { "?" }
  "{tower_names[playing.round.tower + 1]}: {letters}"
}

pub fn keeper_panel(look: Look, corrected: Shutters) -> List<Text> {
  [
    "The keeper's trap ═══",
    "",
    figure("Turns of the ring", look.turns),
    figure("Checks that fail", look.failed_checks()),
    ring_lamps(look.syndrome),
    panel_line("Parity check", parity_lamp(look.parity)),
    "",
    if look.flipped == 0 { "" } else { "Stubborn! Trial flip ???" },
    if corrected == 0 { "" } else { figure("Corrected ^^^", corrected.count_ones()) },
  ]
}

fn ring_lamps(syndrome: golay.Syndrome) -> Text {
  syndrome.to_radix(2, golay.check_size).replace("0", "· ").replace("1", "● ")
}

table parity_lamp(parity: Parity) -> Str {
  :unchecked => "?"
  :even      => "·"
  :odd       => "●"
}

const keeper_at_work = "The keeper turns the ring until the trap holds the jammed shutters..."

pub fn keeper_message(playing: Game, working: Keeper) -> Message {
  if not working.is_done { return Message { text: keeper_at_work, kind: :advice } }
  Message { text: outcome(playing.selected_slot(), playing.wanted_signal()), kind: :outcome }
}

fn outcome(slot: Slot, wanted: Signal) -> Text {
  relayed = slot.relayed()
  if relayed is none {
    return "Unreadable! It would take four corrections, which is one too many."
  }

  if relayed == slot.signal {
    return "Put right: the keeper reads {quoted(relayed)}. Your crows fly home."
  }

  if relayed == wanted {
    return "Forged! The keeper reads {quoted(relayed)}, just as the crows wanted."
  }

  "Fooled! The keeper reads {quoted(relayed)} for {quoted(slot.signal)}, though the crows wanted {quoted(wanted)}."
}

pub fn cry(playing: Game) -> Text { "Hear ye, hear ye! \"{playing.round.text().trim_end()}\"" }

pub fn verdict(playing: Game, score: days.Score) -> Str {
  if score.is_perfect {
    playing.day().triumph
  } else if playing.round.slots == playing.day().start().slots {
    "It arrived letter for letter. The king is pleased."
  } else {
    "The townsfolk scratch their heads."
  }
}

pub fn reckoning_figures(playing: Game, score: days.Score) -> List<Text> {
  var lines: List<Text> = [
    figure("Signals forged", score.forged),
    figure("Signals spoiled", score.spoiled),
  ]

  if playing.today.shows_par() {
    lines.push(figure("Par", playing.day().par))
    lines.push(figure("Crows spent", playing.crows_spent()))
  }

  lines += [
    figure("Spare crows", score.spare_crows),
    "",
    figure(if score.is_perfect { "Points, with bonus" } else { "Points" }, score.points()),
  ]

  lines
}

pub const ending = "The king gives up, and sends a horseman."

pub fn final_score(points: Int) -> Text { "You scored {points}." }

pub fn final_rank(points: Int) -> Text { "The flock names you {rank(points)}." }

table rank(points: Int) -> Str {
  0         => "the King's Canary"
  1..=149   => "Fledgling"
  150..=299 => "Jackdaw"
  300..=449 => "Master Rook"
  else      => "Raven of the Realm"
}

fn quoted(signal: Signal?) -> Text { "\"{alphabet.spell(signal)}\"" }

fn figure(name: Str, number: Int) -> Text { panel_line(name, "{number}") }

fn panel_line(name: Str, value: Str) -> Text { "{name.pad_end(20)}{value.pad_start(3)}" }
