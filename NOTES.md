# Notes

## Open questions about the spec

- **Do `…`, `。` and `！` close a command too, and not only a sort?** We say yes, so `quit。` leaves
  and `go on…` walks on, as they do with plain dots. Likewise `？！` ends a question, as `?!` does.

## Rules that must always hold

1. Every spin moves all four of my answers by exactly the number of hands that was announced.
2. A grudge or a fondness stays with my words wherever they land, even if I take them back and say
   them again, or fix their spelling.
3. I get one correction between two spins, and it changes only the hand that I chose. A line that
   the ogre can't use costs me nothing.
4. I win exactly when, after the last crossroads, it believes it lives far away and is happy.
5. However I answered and whatever the route, careful talk can still win after the first spin.
6. When it quotes me, the words are mine as it read them, even though it has the question wrong.
7. The joke is on the ogre, and never on the ceremony or the people who keep it.
8. A question between spins, with either question mark, never changes an answer or a feeling, and
   never ends my turn.
9. Words keep one sort for the whole game, whatever I put in brackets and however I respell them.
10. If the game can still be won, following Kadek's hints from there wins it.
11. Talk is free: leave it all out of a game, and every real board, every hint and the ending are
    the same.
12. If I make the move that I tried with `what if`, and then only walk on, I get exactly the board
    and ending that Kadek showed. He goes by the spellings at the time that I ask.
13. The story of any words adds up to exactly their fondness and grudges.
14. Fixing a typo never uses my turn.
15. Fixing a typo changes nothing on the board but the words shown for that hand.
16. Kadek never denies words that the ogre remembers, when I ask in their present spelling or as the
    ogre says them back.
17. A command that's the whole line is never taken for my answer, however its closing marks are
    spaced.

## Other rules that a player would notice

- Happy means more fondness than grudges. An ogre that lives far away but isn't happy still leaves,
  in a huff, and that isn't a win.
- The ring is NAME, FEAR, SUPPER, HOME, though the opening questions come in the spec's order.
- A correction never swaps hands, and no words are held twice. A refusal says which hand holds them.
- The first correction comes after the first spin, so there are four in all.
- A route's spins never add up to whole turns, so the first home never ends up back in HOME.
- Every answer is someone, food, a fright, nearby or far away. Unless I say which, the ogre guesses
  if it knows every word that matters. Otherwise it asks, and believes the reply. It also asks about
  a food or a fright with a capital, such as Bath, since that may be a name.
- A correction's sort may be spelled as on the board, in any case, and closing marks may follow it.
  It also works in my reply after I've named only a hand. Any other brackets, and all those in the
  opening answers, are part of my words. A sort with no words before it is no answer.
- The closing marks are `. , ! ? ; : = … 。 ！ ？` and double quotation marks. With or without
  spaces, they may follow a command, `hint` or a way to walk on. If an answer's own words end in
  `…`, `。`, `！` or `？`, they keep it.
- If my brackets disagree with words that it has held, it refuses and says what sort they are.
- In the opening questions, a name is always someone, and it never asks about the supper or the
  fear. If it doesn't know them, they're food and a fright.
- Answers that differ only in case, outer punctuation, invisible characters or a leading article are
  the same words. The ogre refuses words that it's already holding, and punctuation alone is no
  answer. `+`, `$` and most emoji aren't punctuation, so C++ isn't C, but C# is. README.md gives the
  limits: the Turkish I, a few emoji, and a leading `in` or `of`.
- An `A` or `a` with a single dot straight after it is an initial, and counts just as `J.` does. So
  A. London isn't London, and the ogre doesn't guess its sort. Any other leading `a` is an article.
- Words that end in two or more single letters, each followed by a dot, keep the last dot, as in
  D.C. or J. R. R. They're the same words without it. The ogre adds no full stop after that dot,
  even outside a quotation mark.
- The ogre says words back from its own side, with no grammar, so "you" always becomes "me".
- Replaced words don't count toward the ending unless they're said again.
- Besides an empty line, `walk`, `walk on`, `go`, `go on`, `next`, `pass`, `skip`, `spin`, `ok` and
  `okay` walk on. Any line but a command sets off for the first crossroads.
- A line is a question if it ends in `?` or `？`, ignoring any spaces, `!`, `！`, quotation marks and
  invisible characters after that. If it would otherwise correct, fix a typo or walk on, I'm told to
  say it without the question mark. That goes for the ogre's follow-up prompts between spins too.
  But where I'm offered a correction, a hand's name with the mark, such as `home?`, asks about that
  hand.
- `help`, `rules`, `quit`, `exit`, `bye` and `goodbye` are commands at every prompt, when they're
  the whole line, even as a question. Quitting, the end of the input and all three endings exit
  with 0.
- Hints are free, and count words that were put down, with their feelings. When Kadek advises such
  words, he quotes them and names the hand. He gives up on a happy ending only when no corrections
  can reach one. A hint comes within a second.
- If old words would be misread after their hand, as in `home in a pickle`, the hint also gives a
  line to type, with the words in square brackets.
- One `=>`, `->`, `-->` or `→` is dropped whole, with or without a space after it, if it comes
  straight after a hand's name and a space. That includes `what if`, `typo`, and other ways to name
  a hand, such as `call me` and `you live`.
- `scared of` and `frightened of` work wherever `afraid of` does.
- At the first question, `hi`, `hello` or `hey` is dropped if `I'm`, `I am`, `it's`, `it is`,
  `my name` or `call me` follows. `Hello Kitty` stays whole. Between spins, `I'm ...` corrects
  nothing, and when the ogre asks my name again, `Hi, I'm Tom` stays whole.
- Talk works only where I'm offered a correction. Capitals and the question mark are optional, and
  `what's` does for `what is`. Asked the same thing twice running, the ogre words it differently.
- A follow-up prompt takes no talk. After I've named only a hand, `look` or `why` is taken for my
  new words, and `why?` is told to drop its question mark.
- Asked about a hand, the ogre quotes what it holds now, in the mood that those words cause there.
- `what about` gets the ogre's version, and then Kadek's: a line for each time that the words
  arrived in a hand or were put down, and their totals. The ogre owns up to any fondness and any
  grudge, whichever is greater. It bluffs about words that it doesn't remember, and Kadek says so,
  unless they're a hand's name, when it answers for that hand.
- If I ask about neither the same words nor a hand's name, `what about` allows for any sort in
  brackets at the end, one leading `in`, `on`, `at` or `of`, and the words as the ogre says them
  back, alone or together. It takes the first that fit of NAME, FEAR, SUPPER, HOME, or else any that
  were put down, and quotes their own spelling. In a correction, `your house` isn't `my house`.
- A line that begins with the word `why`, even as `why's`, gets both stories of the held words with
  the most grudges. Ties go to the first of NAME, FEAR, SUPPER, HOME. With no grudges in its hands,
  the ogre boasts.
- `what if` takes any one-line correction or way to walk on. Only walking on may have `I` before it.
  Kadek gives the reasons if it would be refused, asks for brackets if the ogre would ask the sort,
  and shows the form if the hand or the words are missing. New words stay new, and have no sort yet.
- `hello`, `hi`, `thanks`, `thank you` and `sorry` are manners only as whole lines, and the reply
  calls me by what's in NAME. The brush-off for any other line suggests something to ask.
- `typo` has to be the line's first word, and works only where I'm offered a correction. The rest is
  read just as a correction is, so outer punctuation is dropped as usual. If the hand or the words
  are missing, I'm shown the form and asked nothing. `what if typo ...` shows the form of `what if`.
- The ogre takes any spelling, even the one that it has, and insists that it always spelled it so.
  It refuses only one that belongs to other words, held or put down, or brackets with another sort
  than that of the words in the hand. It gives each reason that applies.
- After a typo fix, the old spelling is forgotten. Once `mice` is fixed to `rice`, `what about mice`
  gets a bluff, and `fear mice` gives new words, with no feelings and a sort of their own.
