// Plays the real program a line at a time, and holds all that it prints to the rules in NOTES.md.
//
// The referee knows the route only from the briefing, and keeps its own ring, moods and score.
// Don't have it borrow those from the game, or one slip would change both.
import server/scenarios { HostProcess, becomes_true, start_command }
import ./hands { Hand }
import ./memory { Kind }
import ./retorts
import ./samples { phrase_of, questions_recalled_in }
import ./walk { Ending }

const ring: List<Hand> = [:name, :fear, :supper, :home]

fn along(hand: Hand, count: Int) -> Hand {
  at = ring.find(hand) else panic("every hand is in the ring")
  ring[(at + count).floor_mod(4)]
}

table manner_for(kind: Kind, hand: Hand) -> Str {
  :someone      | :name            => "swaggering"
  :someone      | :supper          => "giggling"
  :food         | :supper          => "swaggering"
  :food         | :name or :home   => "giggling"
  :fright       | :fear            => "swaggering"
  :fright       | :name or :supper => "giggling"
  :near or :far | :home            => "swaggering"
  :near or :far | :name            => "giggling"
  _             | _                => "sulking"
}

table board_label(kind: Kind) -> Str {
  :someone => "someone"
  :food    => "food"
  :fright  => "a fright"
  :near    => "nearby"
  :far     => "far away"
}

table question(hand: Hand) -> Str {
  :name   => "What is your name?"
  :supper => "What am I having for supper?"
  :fear   => "What should I be afraid of?"
  :home   => "And where do I live?"
}

// An answer about a hand has to have one of these.
table topic(hand: Hand) -> [Text] {
  :name   => ["You are", "Your name"]
  :fear   => ["afraid of", "I fear"]
  :supper => ["supper"]
  :home   => ["My home", "I live"]
}

fn label(hand: Hand) -> Text { hand.name.upper_ascii() }

// Returns what a player types after some words to give their sort, if any.
fn brackets(sort: Kind?) -> Text {
  if sort is some(kind) { " ({kind.name})" } else { "" }
}

// What a player may say, and what it names if the ogre knows it.
pub table Saying | words: Str      | kind: Kind? {
  susan          | "Susan"         | :someone
  bananas        | "fried bananas" | :food
  geese          | "geese"         | :fright
  wasps          | "wasps"         | :fright
  taxes          | "taxes"         | :fright
  thunder        | "thunder"       | :fright
  house          | "my house"      | :near
  moon           | "the Moon"      | :far
  zork           | "Zork"          | none
  quux           | "a Quux"        | none
  plugh          | "plugh"         | none
  xyzzy          | "your XYZZY"    | none
}

fn Saying.ways_to_ask(self) -> List<Text> {
  [@words.upper_ascii(), "in {phrase_of(@words).echo()} (far)"]
}

// Lines that mustn't cost the player anything.
pub type Detour =
  | small_talk
  | help
  | hint
  | no_answer(Hand)
  | ask_about_hand(Hand)
  | ask_about_words(Saying)
  | why
  | look

data Answer {
  saying: Saying,
  kind: Kind,
  fondness: Size = 0,
  grudges: Size = 0,
  story: List<Text> = [],
}

fn Answer.quoted(self) -> Text { "\"{@saying.words}\"" }

pub type Referee {
  game: HostProcess,
  parade: Int,
  bytes_read: Size = 0,
  unread: Deque<Text> = Deque(),  // paragraphs, each made into one line
  held: Map<Hand, Answer> = Map(),
  put_down: Map<Saying, Answer> = Map(),
  pub readonly announced: List<Int> = [],
  spins_ahead: List<Int> = [],
}

// Starts a game, and reads as far as the first question.
pub fn Referee.new(parade: Int) -> Referee {
  var referee = Referee { game: start_command("--parade {parade}"), parade }
  referee.listen()
  while not referee.next().starts_with("OGRE (booming)") {}
  referee
}

fn Referee.listen(edit self) {
  expect becomes_true(1s, () => @game.stdout().size > @bytes_read)
  printed = @game.stdout()
  for paragraph in printed[@bytes_read..].split_text("\n\n") {
    @unread.push_back(paragraph.words().list().join(" "))
  }

  @bytes_read = printed.size
}

// Answers a prompt, which has to be the last thing that was printed.
fn Referee.reply(edit self, prompt: Str, line: Str) {
  expect @next().starts_with(prompt)
  expect @unread.first() is none
  @game.type_text("{line}\n")
  @listen()
}

fn Referee.next(edit self) -> Text { @unread.pop_front() else panic("the game said too little") }

fn Referee.is_next(self, manner: Str) -> Bool {
  @unread.first() is some(paragraph) and paragraph.starts_with("OGRE ({manner})")
}

fn Referee.speech(edit self, manner: Str) -> Text {
  paragraph = @next()
  expect paragraph.starts_with("OGRE ({manner}): ")
  paragraph.trim_prefix("OGRE ({manner}): ")
}

fn Referee.holding(self, hand: Hand) -> Answer { @held.get(hand) else panic("the hand is empty") }

// Puts an answer in a hand, where the ogre has to react to it and feel accordingly.
fn Referee.land(edit self, hand: Hand, take answer: Answer, when: Str) {
  manner = manner_for(answer.kind, hand)
  expect retorts.about(hand, answer.kind, phrase_of(answer.saying.words)).has(@speech(manner))
  if manner == "giggling" { answer.fondness += 1 }
  if manner == "sulking" { answer.grudges += 1 }
  feeling = match manner {
    "giggling" => "fondness"
    "sulking" => "a grudge"
    else => "no feeling"
  }

  answer.story.push("- {when}: into {label(hand)}, leaving {feeling}.")
  @held[hand] = answer
}

fn Referee.answer_question(edit self, hand: Hand, line: Str) {
  @reply("OGRE (opening its {label(hand)} hand): {question(hand)}", line)
}

fn Referee.hand_with(self, saying: Saying) -> Hand? {
  ring.first_where(hand => @held.get(hand)?.saying == saying)
}

fn Referee.hear_refusal(edit self, words: Str, holder: Hand) {
  expect @speech("suspicious")
    .starts_with("I'm already holding \"{words}\" in my {label(holder)} hand.")
}

// Returns what the ogre takes new words for. If it has to ask, it's `told`, or they're taken back.
fn Referee.identify(edit self, saying: Saying, told: Kind?) -> Kind? {
  if saying.kind is some(known) { return known }

  expect @speech("bluffing").starts_with("Ah yes, \"{saying.words}\".")
  @reply("(Say someone, food, fright, near or far.", told?.name else "")
  told
}

// Answers one of the four opening questions. Returns false if it has to be asked again.
pub fn Referee.introduce(edit self, hand: Hand, saying: Saying, told: Kind? = none) -> Bool {
  @answer_question(hand, saying.words)
  if @hand_with(saying) is some(holder) {
    @hear_refusal(saying.words, holder)
    return false
  }

  kind: Kind = match hand {
    :name => :someone
    :supper => saying.kind else :food
    :fear => saying.kind else :fright
    :home => @identify(saying, told) else return false
  }

  @land(hand, Answer { saying, kind }, "At the opening question")
  true
}

// Notes the spins that are announced, and goes through the first crossroads.
pub fn Referee.set_off(edit self) {
  (_, some(spins)) = @next().cut_text("this many hands: ") else panic("no spins were announced")
  @announced = spins.trim_suffix(".").split_text(", ").filter_map(spin => spin.to_int())
  expect @announced.size == 5 and @announced.sum() % 4 != 0
  @spins_ahead = @announced
  expect @next().starts_with("\"Between spins") and @next().starts_with("| If it finds")
  @reply("(Press Enter to set off.)", "")
  @watch_spin()
}

pub fn Referee.is_over(self) -> Bool { @spins_ahead.is_empty() }

fn Referee.crossroads(self) -> Int { 5 - @spins_ahead.size }

// Returns the hand whose answer will finish in `goal`, going by the announcement.
pub fn Referee.bound_for(self, goal: Hand) -> Hand { along(goal, -@spins_ahead.sum()) }

fn Referee.move(edit self, line: Str) { @reply("(Correct a hand", line) }

pub fn Referee.walk_on(edit self) {
  @move("")
  @watch_spin()
}

// Tries a correction, which may end with a `sort` in brackets. If the ogre takes it, the next spin
// has to follow at once.
pub fn Referee.correct(
  edit self,
  hand: Hand,
  saying: Saying,
  told: Kind? = none,
  sort: Kind? = none,
) {
  if @hand_with(saying) is some(holder) {
    @move("{hand.name} {saying.words.upper_ascii()}{brackets(sort)}")
    @hear_refusal(saying.words.upper_ascii(), holder)
    _ = @disputes_sort(@holding(holder), sort)
    return
  }

  earlier = copy @put_down.get(saying)
  answer = if earlier is some(remembered) {
    @move("{hand.name} ({saying.words.upper_ascii()}){brackets(sort)}")
    if @disputes_sort(remembered, sort) { return }

    expect @speech("remembering").starts_with("{remembered.quoted()} again?")
    remembered
  } else {
    @move("{hand.name} {saying.words}{brackets(sort)}")
    Answer { saying, kind: sort else @identify(saying, told) else return }
  }

  var replaced = @holding(hand)
  protest = @speech("indignant")
  expect protest.contains(replaced.quoted())
  expect questions_recalled_in(protest).all(recalled => recalled == hand)
  when = "By your correction after crossroads {@crossroads()}"
  replaced.story.push("- {when}: put down from {label(hand)}.")
  @put_down[replaced.saying] = replaced
  @land(hand, answer, when)
  @watch_spin()
}

// Returns true if known words were given another sort, in which case the ogre has to say its own.
fn Referee.disputes_sort(edit self, known: Answer, sort: Kind?) -> Bool {
  if sort is none or sort == known.kind { return false }

  expect @speech("firmly").starts_with("I know {known.quoted()} to be {board_label(known.kind)},")
  true
}

// Tries to respell a hand's words. Whether or not it's refused, the turn has to go on.
pub fn Referee.fix_typo(edit self, hand: Hand, saying: Saying, sort: Kind? = none) {
  @move("typo {hand.name} {saying.words}{brackets(sort)}")
  answer = @holding(hand)
  var is_refused = false
  if @hand_with(saying) is some(holder) {
    is_refused = holder != hand
    if is_refused { @hear_refusal(saying.words, holder) }
  } else if @put_down.has(saying) {
    is_refused = true
    expect @speech("suspicious").starts_with("I put down \"{saying.words}\"")
  }

  if not @disputes_sort(answer, sort) and not is_refused {
    expect @speech("loftily").contains("\"{saying.words}\"")
    @put_down.swap_remove(answer.saying)
    @held[hand] = Answer { ..answer, saying }
  }

  @take_detour(:look)
}

pub fn Referee.take_detour(edit self, detour: Detour) {
  match detour {
    :small_talk => {
      @move("nice tusks")
      name = phrase_of(@holding(:name).saying.words).as_name()
      expect @speech("cupping an ear").contains(", {name}")
    }
    :help => {
      @move("help")
      for start in [
        "TO WIN", "EACH SPIN", "BETWEEN SPINS", "THE OGRE GUESSES", "FIX A TYPO", "TALK IS FREE",
        "TRY A PLAN", "FEELINGS", "| If it finds",
      ] {
        expect @next().starts_with(start)
      }
    }
    :hint => _ = @ask_for_hint()
    :no_answer(hand) => {
      @move(hand.name)
      @answer_question(hand, "")
    }
    :ask_about_hand(hand) => {
      @move("{hand.name}?")
      answer = @holding(hand)
      speech = @speech(manner_for(answer.kind, hand))
      expect speech.contains(answer.quoted()) and topic(hand).any(sign => speech.contains(sign))
    }
    :ask_about_words(saying) => for words in saying.ways_to_ask() {
      @move("what about {words}?")
      if @recall(saying) is some(answer) {
        @hear_both_stories(answer)
      } else {
        expect @speech("bluffing").contains("\"{words}\"")
        expect @next().starts_with("Kadek shakes his head. \"He's bluffing.")
      }
    }
    :why => {
      @move("why")
      var sorest = @holding(:name)
      for hand in ring {
        if @holding(hand).grudges > sorest.grudges { sorest = @holding(hand) }
      }

      if sorest.grudges == 0 { _ = @speech("boasting") } else { @hear_both_stories(sorest) }
    }
    :look => {
      @move("look")
      expect @next() == @board()
    }
  }
}

fn Referee.recall(self, saying: Saying) -> Answer? {
  if @hand_with(saying) is some(hand) { @holding(hand) } else { @put_down.get(saying) }
}

fn Referee.hear_both_stories(edit self, answer: Answer) {
  holder = @hand_with(answer.saying)
  (manner, speech) = @next().cut(':')
  version = speech else panic("the ogre didn't speak")
  expect manner.starts_with("OGRE") and version.contains(answer.quoted())
  expect ring.all(hand => version.contains(label(hand)) == (holder == hand))
  expect version.contains("I put") == (holder is none)
  expect version.contains("fond") == (answer.fondness > 0)
  expect version.contains("grudge") == (answer.grudges > 0)

  expect @next().ends_with("what really happened to {answer.quoted()}.")
  expect @next()
    == "{answer.story.join(" ")} In all: fondness {answer.fondness}, grudges {answer.grudges}."
}

// What Kadek says that a plan would lead to.
pub data Promise { board: Text, ending: Ending }

// Asks what a correction would lead to. Returns none if it couldn't be made in one line.
pub fn Referee.try_correction(edit self, hand: Hand, saying: Saying, sort: Kind?) -> Promise? {
  @move("what if {hand.name} {saying.words}{brackets(sort)}?")
  known = @recall(saying) else {
    if sort is not none or saying.kind is not none { return @hear_promise() }

    expect @next().contains("Add it in brackets")
    return none
  }

  var reasons = ""
  if @hand_with(saying) is some(holder) {
    reasons += " He's already holding {known.quoted()} in his {label(holder)} hand."
  }

  if sort is not none and sort != known.kind {
    reasons += " He knows {known.quoted()} to be {board_label(known.kind)}."
  }

  if reasons.is_empty() { return @hear_promise() }

  expect @next().ends_with("\"He'd refuse that.{reasons}\"")
  none
}

pub fn Referee.try_walking_on(edit self) -> Promise {
  @move("what if I walk on")
  @hear_promise()
}

table foretold(ending: Ending) -> Str {
  :leaves_happily   => "would leave happily. But none of that has happened"
  :leaves_in_a_huff => "would leave in a huff. But none of that has happened"
  :stays            => "would stay. But none of that has happened"
}

fn Referee.hear_promise(edit self) -> Promise {
  expect @next().contains("Just supposing!")
  board = @next()
  told = @next()
  ending = Ending.all.first_where(each => told.contains(foretold(each))) else panic("no ending")
  Promise { board, ending }
}

// Walks on to the end, which has to be just as Kadek promised.
pub fn Referee.finish_as(edit self, promise: Promise) {
  expect @finish() == promise.ending
  expect @board() == promise.board
}

fn Referee.ask_for_hint(edit self) -> Text {
  @move("hint")
  hint = @next()
  expect hint.starts_with("Kadek counts on his fingers")
  hint
}

// Does as Kadek says, with `unheard` for any new words. Returns true if he promised a happy ending.
pub fn Referee.follow_hint(edit self, unheard: Saying) -> Bool {
  hint = @ask_for_hint()
  spins_left = @spins_ahead.size
  if ring.first_where(each => hint.contains("in his {label(each)} hand")) is some(hand) {
    if Saying.all.first_where(each => hint.contains("Put \"{each.words}\"")) is some(quoted) {
      @correct(hand, quoted)
    } else {
      kind = Kind.all.first_where(
        each => hint.contains(if each == :someone { "somebody" } else { each.name })
      )
      @correct(hand, unheard, told: kind)
    }
  } else {
    expect hint.contains("Just walk on")
    @walk_on()
  }

  expect @spins_ahead.size == spins_left - 1
  hint.contains("We can send him off smiling.")
}

fn Referee.watch_spin(edit self) {
  spin = @spins_ahead.remove(0)
  expect @next().starts_with("=== Crossroads {@crossroads()} of 5")
  _scenery = @next()
  expect @next().ends_with("slips along {spin} {if spin == 1 { "hand" } else { "hands" }}.")

  arriving = ring.map(hand => @holding(along(hand, -spin)))
  var quoted = List<Hand>()
  for at, hand in ring {
    @land(hand, arriving[at], "At crossroads {@crossroads()}")
    if @is_next("indignant") {
      quote = @speech("indignant")
      expect quote.contains(@holding(hand).quoted()) and questions_recalled_in(quote) == [hand]
      quoted.push(hand)
    }
  }

  // It proves its point once, about something that's muddled.
  muddled = ring.filter(hand => manner_for(@holding(hand).kind, hand) != "swaggering")
  if muddled.is_empty() { _ = @speech("uneasy") }
  expect quoted.size == min(muddled.size, 1) and quoted.all(hand => muddled.has(hand))

  @hear_brooding()
  expect @next() == @board()
}

// It dwells on the words that it feels most strongly about, if that's by two or more.
fn Referee.hear_brooding(edit self) {
  answers = @held.values()
  strongest = answers.map(answer => (answer.fondness - answer.grudges).abs()).max() else 0
  if strongest < 2 { return }

  (manner, balance) = if @is_next("fondly") {
    ("fondly", strongest)
  } else {
    ("muttering", -strongest)
  }

  speech = @speech(manner)
  expect answers.any(answer => {
    answer.fondness - answer.grudges == balance and speech.contains(answer.quoted())
  })
}

fn Referee.fondness(self) -> Int { @held.values().sum(answer => answer.fondness) }

fn Referee.grudges(self) -> Int { @held.values().sum(answer => answer.grudges) }

fn marks(mark: Str, count: Size) -> Text {
  if count == 0 { "." } else { mark.repeat(count) }
}

fn Referee.board(self) -> Text {
  var board = "| Hand Fondness Grudges Really Holding"
  for hand in ring {
    answer = @holding(hand)
    board += " | {label(hand)} {marks("+", answer.fondness)} {marks("x", answer.grudges)}"
    board += " {board_label(answer.kind)} {answer.saying.words}"
  }

  board += " | Fondness {@fondness()}, grudges {@grudges()}."
  if not @is_over() {
    board += " Spins ahead: {@spins_ahead.map(spin => "{spin}").join(", ")}."
  }

  board
}

// Walks on to the end, checks that the game prints the ending that was earned, and returns that.
pub fn Referee.finish(edit self) -> Ending {
  while not @is_over() { @walk_on() }

  ending: Ending = if @holding(:home).kind != :far {
    :stays
  } else if @fondness() > @grudges() {
    :leaves_happily
  } else {
    :leaves_in_a_huff
  }

  @hear_last_words(ending)
  while @unread.size > 2 { _epilogue = @next() }
  expect @next().starts_with(verdict(ending))
  expect @next() == "(To walk this route again, start with --parade {@parade}.)"
  expect @game.wait_for_exit(1s) == 0
  expect @game.stdout().size == @bytes_read and @game.stderr() == ""
  ending
}

table verdict(ending: Ending) -> Str {
  :leaves_happily   => "YOU WIN. The ogre left happily."
  :leaves_in_a_huff => "NEARLY. The ogre left in a huff."
  :stays            => "NOT THIS YEAR. The ogre stayed."
}

fn Referee.hear_last_words(edit self, ending: Ending) {
  name = phrase_of(@holding(:name).saying.words).as_name()
  fear = phrase_of(@holding(:fear).saying.words).echo()
  supper = phrase_of(@holding(:supper).saying.words).echo()
  home = phrase_of(@holding(:home).saying.words).echo()
  (manner, parts) = match ending {
    :leaves_happily =>
      ("beaming", ["way to {home}", "{supper} on the stove", "dear {name}", "out for {fear}"])
    :leaves_in_a_huff =>
      ("nose in the air", ["home to {home}", "{name}, where", "take {supper}", "keep {fear}"])
    :stays =>
      ("settling in", ["home is {home}", "cooked {supper}", ", {name}.", "under me for {fear}"])
  }

  speech = @speech(manner)
  for part in parts { expect speech.contains(part) }
}
