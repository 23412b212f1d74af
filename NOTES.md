# Notes

## Rules that must always hold

1. Every spin moves all four of my answers by exactly the number of hands that was announced.
2. A grudge or a fondness stays with my words wherever they land, even if I take them back and say
   them again, or fix their spelling.
3. I get one correction between two spins, and it changes only the hand that I chose. A line that
   the ogre can't use costs me nothing.
4. I win exactly when, after the last crossroads, it believes it lives far away and is happy.
5. However I answered and whatever the route, careful talk can still win after the first spin.
6. When it quotes me, the words are mine as it read them, even though it has the question wrong.
7. The joke is on the ogre, and never on the ceremony or the people who keep it.
8. A question between spins, with either question mark, never changes an answer or a feeling, and
   never ends my turn.
9. Words keep one sort for the whole game, whatever I put in brackets and however I respell them.
10. If the game can still be won, following Kadek's hints from there wins it.
11. Talk is free: leave it all out of a game, and every real board, every hint and the ending are
    the same.
12. If I make the move that I tried with `what if`, and then only walk on, I get exactly the board
    and ending that Kadek showed. He goes by the spellings at the time that I ask.
13. The story of any words adds up to exactly their fondness and grudges.
14. Fixing a typo never uses my turn, and changes nothing on the board but the words shown for that
    hand.
15. Kadek never denies words that the ogre remembers, when I ask in their present spelling or as the
    ogre says them back.
16. A command that's the whole line is never taken for my answer, however its closing marks are
    spaced.

## Other rules that a player would notice

These are the ones that neither SPEC.md nor README.md gives.

### The walk

- Any line but a command sets off for the first crossroads.
- A route's spins never add up to whole turns, so the first home never ends up back in HOME.
- Besides an empty line, `walk`, `walk on`, `go`, `go on`, `next`, `pass`, `skip`, `spin`, `ok` and
  `okay` walk on.
- The commands are `help`, `rules`, `quit`, `exit`, `bye` and `goodbye`. They work at every prompt,
  even as a question. Quitting, the end of the input and all three endings exit with 0.
- An ogre that lives far away but isn't happy still leaves, in a huff, and that isn't a win.

### Reading a line

- The closing marks are `. , ! ? ; : = … 。 ！ ？` and double quotation marks. With or without
  spaces, they may follow a command, `hint`, a way to walk on or a sort in brackets, so `quit。`
  leaves and `go on…` walks on. If an answer's own words end in `…`, `。`, `！` or `？`, they keep it.
- A line is a question if it ends in `?` or `？`, ignoring any spaces, `!`, `！`, quotation marks and
  invisible characters after that. If it would otherwise correct, fix a typo or walk on, I'm told to
  say it without the question mark. That goes for the ogre's follow-up prompts between spins too.
- One `=>`, `->`, `-->` or `→` is dropped whole, with or without a space after it, if it comes
  straight after a hand's name and a space. That includes `what if`, `typo`, and other ways to name
  a hand, such as `call me` and `you live`.
- `scared of` and `frightened of` work wherever `afraid of` does.
- At the first question, and nowhere else, `hi`, `hello` or `hey` is dropped if `I'm`, `I am`,
  `it's`, `it is`, `my name` or `call me` follows. Between spins, `I'm ...` corrects nothing.

### My words

- Answers that differ only in case, outer punctuation, invisible characters or a leading article are
  the same words, and punctuation alone is no answer. `+`, `$` and most emoji aren't punctuation, so
  C++ isn't C, but C# is.
- No words are held twice. The ogre refuses words that it's already holding, and says which hand
  has them.
- An `A` or `a` with a single dot straight after it is an initial and not an article, and counts
  just as `J.` does. So A. London isn't London, and the ogre doesn't guess its sort.
- Words that end in two or more single letters, each followed by a dot, keep the last dot, as in
  D.C. or J. R. R. They're the same words without it. The ogre adds no full stop after that dot,
  even outside a quotation mark.
- The ogre says words back from its own side, with no grammar, so "you" always becomes "me".

### Sorts

- Unless I give the sort, the ogre guesses if it knows every word that matters. Otherwise it asks,
  and believes the reply. It also asks about a food or a fright with a capital, such as Bath, since
  that may be a name.
- In the opening questions, a name is always someone, and it never asks about the supper or the
  fear. If it doesn't know them, they're food and a fright.
- A correction's sort may be spelled as on the board, in any case. It also works in my reply after
  I've named only a hand. Any other brackets, and all those in the opening answers, are part of my
  words. A sort with no words before it is no answer.
- If my brackets disagree with words that it has held, it refuses and says what sort they are.

### Typo fixes

- `typo` has to be the line's first word. The rest is read just as a correction is, but if the hand
  or the words are missing, I'm shown the form and asked nothing. A refusal gives each reason that
  applies. Otherwise the ogre insists that it always spelled the words so, even if nothing changed.

### Hints

- Hints are free, and count words that were put down, with their feelings. When Kadek advises such
  words, he quotes them and names the hand. If they'd be misread after it, as in `home in a pickle`,
  he also gives a line to type, with the words in square brackets.
- When put-down words would do equally well, for a hint or for `what about`, those that were first
  put down come first. Words keep that place if I say them again, unless I then fix their spelling.

### Talk

- A follow-up prompt takes no talk. After I've named only a hand, `look` or `why` is taken for my
  new words.
- Asked about a hand, the ogre quotes what it holds, in the mood that those words cause there.
- In its version of a story, the ogre owns up to any fondness and any grudge, whichever is greater.
  Kadek's has a line for each time that the words arrived in a hand or were put down, and their
  totals.
- `what about` looks for the same words first. Next it takes a hand's name as a question about that
  hand. Only then does it try the looser fits that README.md lists, alone or together, and it quotes
  the words that it finds in their own spelling. If the ogre bluffs, Kadek says so. A correction
  allows no such fits, so there `your house` isn't `my house`.
- Any line that begins with the word `why`, even as `why's`, asks why.
- `what if` takes any one-line correction or way to walk on, and only walking on may have `I` before
  it. Kadek gives the reasons if it would be refused, and asks for brackets if the ogre would ask
  the sort. For anything else, such as a typo fix or a hand with no words, he shows the form.
- `hello`, `hi`, `thanks`, `thank you` and `sorry` are manners only as whole lines. The brush-off
  for a line that the ogre can't use suggests something to ask.
