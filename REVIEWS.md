# Reviews

## 2027-01-06, after `typo` was added (268b430)

One small bug. I found nothing wrong with a spin, a feeling, a forecast, a hint or an ending.

All inputs are on `--parade 1`. "At crossroads 1" means after `susan`, `fired bananas`, `geese`,
`my house` and Enter.

### What I tried

All of it was on the built program.

- 2,000 random games of typo fixes, plans and corrections, against a separate model of the rules.
  They drew on a few words, so that held, put-down and respelled words kept meeting. Every board
  and ending matched.
- 2,000 games that followed the hints, with typo fixes and awkward old words. Each ended as Kadek
  had said.
- 5,000 oddly punctuated lines, comparing `what if` with the move itself, and 2,000 games of junk,
  with escape codes, invisible characters and invalid bytes. None disagreed or crashed.
- Spellings of up to 1 MB (under 4 s a game), 50,000 fixes in one turn (2 s), bad options, closed
  input, and the game piped into itself.

### Bugs

1. **`help ?` and `quit ?`, with a space before the mark, aren't taken as commands.**
   - Input: `help ?` or `quit ?` at "What is your name?".
   - Right answer: the help, or leaving the game. NOTES.md says that they're "commands at every
     prompt, when they're the whole line, even as a question". `help?` works, and `look ?`,
     `home ?` and `go on ?` are all read as they are without the space.
   - What it did: took the word for my name, and said "Help! A fine, small name." or "Quit! A fine,
     small name." At the supper question, `help ?` becomes the supper. At "Press Enter to set off",
     `quit ?` sets off. At crossroads 1, both get the brush-off, as do `hint ?` and `quit !`.

### For the owner to decide

These follow NOTES.md or a test, so I don't count them as bugs, but a player could mind.

1. **`typo` can't add punctuation at either end, and doesn't say so.** At crossroads 1,
   `typo home fired bananas!` changes nothing, `typo name Wham!` gives "Wham", and
   `typo name Sammy Davis Jr.` gives "Sammy Davis Jr". Each time the ogre answers as if it had
   taken the spelling. The ticket says that a change of punctuation alone works, and that the ogre
   says why if it can't take a spelling.
2. **`typo` can drop a word, depending on the hand that the words have slid into.** Answer `Susan`,
   `rice`, `in the drak`, `my house`, and press Enter twice. HOME holds "in the drak", and
   `typo home in the dark` makes it "the dark". `what about in the dark` then gets a bluff. It takes
   `typo home in in the dark`, which nothing suggests. `typo fear Of Mice and Men` loses its "Of".
3. **Kadek denies an old spelling.** At crossroads 1, type `typo home fried bananas` and
   `what about fired bananas`. He says "He has never held those words", though I saw it hold them.
   This is the first open question in NOTES.md.
4. **A refusal can use the old spelling.** At crossroads 1, type `typo fear Susan` and `home susan`.
   The ogre says that it's already holding "susan", as I just typed it. For `what if home susan`,
   Kadek says "Susan". The ticket has both of them use the new spelling.
5. **Some questions still spend the correction.** At crossroads 1, `fear the Moon? (far)`,
   `fear the Moon?.` and `fear the Moon？` (with a full-width mark) each correct FEAR and spin the
   ogre. NOTES.md counts a line as a question only if it ends in a plain `?`.

### What's called proved

No claim says that the game acts on a line once it has understood it. In a scratch copy, I made it
ignore every correction and typo fix for HOME, answer `what about` as if it were `why`, and forecast
walking on for every plan. All 160 claims were still proved. The real program does none of that, and
README.md now says that this step is only tested.
