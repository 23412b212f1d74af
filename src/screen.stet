// Lays out prose, speech and the ogre's hands as whole lines.
import unicode
import unicode/wrapping
import ./hands { Hand }
import ./memory { Event, Kind, Memory, Mood, Occasion, reaction }
import ./voice { Remark }
import ./walk { Walk }

const width = 78

fn wrapped(text: Str, columns: Int) -> List<Text> {
  wrapping.at_spaces(
    text.replace("\n", " "),
    F64(columns),
    word => F64(unicode.display_width(word)),
  )
}

// Fills each paragraph to the screen's width.
pub fn prose(text: Str) -> Text {
  text.split_text("\n\n").map(paragraph => wrapped(paragraph, width).join("\n")).join("\n\n")
}

pub fn speech(remark: Remark) -> Text {
  wrapped("OGRE ({remark.manner}): {remark.speech}", width - 4).join("\n    ")
}

pub fn spins_ahead(walk: Walk) -> Text { walk.spins_ahead().map(spin => "{spin}").join(", ") }

// Shows all that a player needs in order to plan. The words come last, since they may be long.
pub fn board(walk: Walk) -> Text {
  var rows: List<List<Text>> = [["Hand", "Fondness", "Grudges", "Really", "Holding"]]
  for hand in Hand.all {
    memory = walk.ogre.holding(hand)
    rows.push([
      hand.label,
      tally("+", memory.fondness),
      tally("x", memory.grudges),
      memory.kind.label,
      memory.phrase.words,
    ])
  }

  fondness = Hand.all.sum(hand => walk.ogre.holding(hand).fondness)
  grudges = Hand.all.sum(hand => walk.ogre.holding(hand).grudges)
  ahead = if walk.is_over() { "" } else { " Spins ahead: {spins_ahead(walk)}." }
  panel(rows, "Fondness {fondness}, grudges {grudges}.{ahead}")
}

// Lists all that has happened to some words, and ends with their totals.
pub fn true_story(memory: Memory) -> Text {
  lines = memory.story.map(event => "  - {event_line(event)}\n").join("")
  "{lines}  In all: fondness {memory.fondness}, grudges {memory.grudges}."
}

fn event_line(event: Event) -> Text {
  match event {
    :arrived(occasion, hand, mood) =>
      "{when(occasion)}: into {hand.label}, leaving {feeling_left(mood)}."
    :put_down(occasion, hand) => "{when(occasion)}: put down from {hand.label}."
  }
}

fn when(occasion: Occasion) -> Text {
  match occasion {
    :opening_question => "At the opening question"
    :crossroads(number) => "At crossroads {number}"
    :correction_after(number) => "By your correction after crossroads {number}"
  }
}

table feeling_left(mood: Mood) -> Str {
  :sulk    => "a grudge"
  :swagger => "no feeling"
  :giggle  => "fondness"
}

table mood_label(mood: Mood) -> Str {
  :sulk    => "sulk x"
  :swagger => "swagger"
  :giggle  => "giggle +"
}

// Shows how the ogre takes each sort of thing in each hand.
pub fn moods() -> Text {
  var rows: List<List<Text>> = [["If it finds"]]
  for hand in Hand.all { rows[0].push("in {hand.label}") }
  for kind in Kind.all {
    var row: List<Text> = [kind.label]
    for hand in Hand.all { row.push(mood_label(reaction(hand, kind))) }
    rows.push(row)
  }

  panel(rows, "A giggle leaves fondness (+) on your words, and a sulk a grudge (x).")
}

fn panel(rows: [List<Text>], footer: Str) -> Text {
  (unicode.format_table(rows, []) + footer).lines().map(line => "  | {line}").join("\n")
}

fn tally(mark: Str, count: Size) -> Text {
  if count == 0 { "." } else { mark.repeat(count) }
}
