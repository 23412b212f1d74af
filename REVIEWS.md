# Reviews

## 2027-01-06, after `typo` was added (268b430)

One small bug. I found nothing wrong with a spin, a feeling, a forecast, a hint or an ending.

All inputs are on `--parade 1`. "At crossroads 1" means after `susan`, `fired bananas`, `geese`,
`my house` and Enter.

### What I tried

All of it was on the built program.

- 2,000 random games of typo fixes, plans and corrections, against a separate model of the rules.
  They drew on a few words, so that held, put-down and respelled words kept meeting. Every board
  and ending matched.
- 2,000 games that followed the hints, with typo fixes and awkward old words. Each ended as Kadek
  had said.
- 5,000 oddly punctuated lines, comparing `what if` with the move itself, and 2,000 games of junk,
  with escape codes, invisible characters and invalid bytes. None disagreed or crashed.
- Spellings of up to 1 MB (under 4 s a game), 50,000 fixes in one turn (2 s), bad options, closed
  input, and the game piped into itself.

### Bugs

1. **`help ?` and `quit ?`, with a space before the mark, aren't taken as commands.**
   - Input: `help ?` or `quit ?` at "What is your name?".
   - Right answer: the help, or leaving the game. NOTES.md says that they're "commands at every
     prompt, when they're the whole line, even as a question". `help?` works, and `look ?`,
     `home ?` and `go on ?` are all read as they are without the space.
   - What it did: took the word for my name, and said "Help! A fine, small name." or "Quit! A fine,
     small name." At the supper question, `help ?` becomes the supper. At "Press Enter to set off",
     `quit ?` sets off. At crossroads 1, both get the brush-off, as do `hint ?` and `quit !`.

### For the owner to decide

These follow NOTES.md or a test, so I don't count them as bugs, but a player could mind.

1. **`typo` can't add punctuation at either end, and doesn't say so.** At crossroads 1,
   `typo home fired bananas!` changes nothing, `typo name Wham!` gives "Wham", and
   `typo name Sammy Davis Jr.` gives "Sammy Davis Jr". Each time the ogre answers as if it had
   taken the spelling. The ticket says that a change of punctuation alone works, and that the ogre
   says why if it can't take a spelling.
2. **`typo` can drop a word, depending on the hand that the words have slid into.** Answer `Susan`,
   `rice`, `in the drak`, `my house`, and press Enter twice. HOME holds "in the drak", and
   `typo home in the dark` makes it "the dark". `what about in the dark` then gets a bluff. It takes
   `typo home in in the dark`, which nothing suggests. `typo fear Of Mice and Men` loses its "Of".
3. **Kadek denies an old spelling.** At crossroads 1, type `typo home fried bananas` and
   `what about fired bananas`. He says "He has never held those words", though I saw it hold them.
   This is the first open question in NOTES.md.
4. **A refusal can use the old spelling.** At crossroads 1, type `typo fear Susan` and `home susan`.
   The ogre says that it's already holding "susan", as I just typed it. For `what if home susan`,
   Kadek says "Susan". The ticket has both of them use the new spelling.
5. **Some questions still spend the correction.** At crossroads 1, `fear the Moon? (far)`,
   `fear the Moon?.` and `fear the Moon？` (with a full-width mark) each correct FEAR and spin the
   ogre. NOTES.md counts a line as a question only if it ends in a plain `?`.

### What's called proved

No claim says that the game acts on a line once it has understood it. In a scratch copy, I made it
ignore every correction and typo fix for HOME, answer `what about` as if it were `why`, and forecast
walking on for every plan. All 160 claims were still proved. The real program does none of that, and
README.md now says that this step is only tested.

## 2027-01-06, a second look, away from `typo` (66ec2ef)

Four small bugs, all in how a line is read. Only the first lost a game. The `help ?` bug above is
still there.

All inputs are on `--parade 1`. "At crossroads 1" means after `Susan`, `fried bananas`, `geese`,
`my house` and Enter.

### What I tried

All of it was on the built program.

- 3,000 random games against a separate model, with words in several scripts and words that look
  like commands or like the game's own output. It checked the moods, quotes, protests, answers about
  a hand, endings and line widths, and about 12,000 answers to `what about` and `why`. All matched.
- 4,539 hints from crossroads 2 on, against a separate search of every move. Kadek gave up on 658,
  and those were exactly the ones that couldn't be won.
- A terminal (a pty), with a pasted game, a resize signal, stopping and resuming, Ctrl-C, Ctrl-D and
  arrow keys. Also CRLF, a byte-order mark, tabs, no-break spaces and no last newline.
- 300 random parades, each replayed by its printed number, with the same output.
- About 100 everyday sentences, names and follow-up replies, by hand. These found all that follows.

### Bugs

1. **The initial `A.` is taken for an article, so different words count as the same.**
   - Input: `A. London`, `fried bananas`, `geese`, `my house`, Enter three times, `name rice`,
     `fear London`.
   - Right answer: London is new and far away, and I win 7 to 5, as I do with the name `J. London`.
     The two answers differ by an initial, which isn't among the differences that NOTES.md ignores.
   - What it did: brought back "A. London", as someone, with its grudges, and I lost. Likewise, with
     the name `A. A. Milne`, it refuses `Milne`, and says that it's already holding "Milne".
2. **A sort isn't read if `…` or `。` follows it.**
   - Input: at crossroads 1, `home Susan (someone)…`, with the one-character ellipsis.
   - Right answer: a free refusal, since Susan is in FEAR, as with `(someone)...` or `(someone).`
     NOTES.md says that "a full stop or the like" may follow the sort.
   - What it did: spent my correction on new words, "Susan (someone)…", held beside Susan.
     `fear the Moon (far)。` keeps its brackets too, and `fear the big apple (far)…` asks the sort.
3. **Half of `=>` ends up in my words.**
   - Input: at crossroads 1, `home => Mars`, and then `name?`.
   - Right answer: Mars, as with `home = Mars` and `home -> Mars`. Quotes are of my words (rule 6).
   - What it did: put "> Mars" on the board, and said `You are "> Mars".`
4. **Two promises about the same words fail for a few characters.**
   - Input: the name `Işık`, the other three answers and Enter, and then `what about IŞIK` or
     `home IŞIK (food)`. Or `‼️` as a name. Or the name `#️⃣` and the supper `*️⃣`.
   - Right answer: NOTES.md says that case makes no new words, and that emoji aren't punctuation.
   - What it did: Kadek denied "IŞIK", and the ogre took it as food while holding Işık as someone.
     `İstanbul` and `istanbul` differ too. `‼️` was no answer, and `*️⃣` was refused as already held.

### For the owner to decide

NOTES.md or README.md allows these, or can be read to, but a player could mind.

1. **Saying `goodbye` to the ogre throws the game away.** The aim is to see it off, but `goodbye` or
   `bye` at the last turn quits at once, with no ending. So does `goodbye` as the thing to fear. The
   game only ever mentions `quit`, and on quitting it doesn't give the parade's number for a replay.
2. **`what about` denies words as I typed them, or as the ogre said them.** Kadek says "He has never
   held those words" to `what about in a cake` after the opening answer `in a cake`, and to
   `what about the Moon (far)` after `fear the Moon (far)`. He says it to `what about your house`
   too, just after the ogre has called `my house` that.
3. **Neither quotation marks nor a full sentence protects a first word.** At the opening questions,
   `You should be afraid of "Of Mice and Men"` gives "Mice and Men", and `Call me Is Haryanto` gives
   "Haryanto". The ogre then quotes those as my very words.
4. **`what if I change home to Mars` only shows the form**, though `what if change home to Mars`
   works. NOTES.md's "with or without `I` before it" can be read to cover corrections too.
5. **Retyping my words when it asks their sort spends the correction on the first try.** At
   crossroads 1, type `home Mras`, and answer its question with `Mars`. It takes "Mras", as far
   away, and spins.
