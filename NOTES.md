# Notes

## Open questions about the spec

- **Is a correction that takes several lines all "between spins"?** We take it that it is, since a
  question must never end my turn. So `home?` doesn't start one, and `Mars?` or `far?` doesn't
  finish one: the game says to drop the question mark, and asks again. The "other prompts" that
  ignore a question mark are those before the first spin.
- **Should `quit?` quit?** It does, at every prompt, since it neither corrects nor walks on.

## Rules that must always hold

1. Every spin moves all four of my answers by exactly the number of hands that was announced.
2. A grudge or a fondness stays with my words wherever they land, even if I take them back and say
   them again.
3. I get one correction between two spins, and it changes only the hand that I chose. A line that
   the ogre can't use costs me nothing.
4. I win exactly when, after the last crossroads, it believes it lives far away and is happy.
5. However I answered and whatever the route, careful talk can still win after the first spin.
6. When it quotes me, the words are mine, even though it has the question wrong.
7. The joke is on the ogre, and never on the ceremony or the people who keep it.
8. A question between spins never changes an answer or a feeling, and never ends my turn.
9. Words keep one sort for the whole game, whatever I put in brackets.
10. If the game can still be won, following Kadek's hints from there wins it.

## Other rules that a player would notice

- Happy means more fondness than grudges. An ogre that lives far away but isn't happy still leaves,
  in a huff, and that isn't a win.
- The ring is NAME, FEAR, SUPPER, HOME, though the opening questions come in the spec's order.
- A correction never swaps hands, and no words are held twice. A refusal says which hand holds them.
- The first correction comes after the first spin, so there are four in all.
- A route's spins never add up to whole turns, so the first home never ends up back in HOME.
- Every answer is someone, food, a fright, nearby or far away. Unless I say which, the ogre guesses
  if it knows every word that matters. Otherwise it asks, and believes the reply. It also asks about
  a food or a fright with a capital, such as Bath, since that may be a name.
- A correction's sort may be spelled as on the board, in any case, and a full stop or the like may
  follow it. It also works in my reply after I've named only a hand. Any other brackets, and all
  those in the opening answers, are part of my words. A sort with no words before it is no answer.
- If my brackets disagree with words that it has held, it refuses and says what sort they are.
- In the opening questions, a name is always someone, and it never asks about the supper or the
  fear. If it doesn't know them, they're food and a fright.
- Answers that differ only in case, outer punctuation, invisible characters or a leading article are
  the same words. The ogre refuses words that it's already holding, and punctuation alone is no
  answer. `+`, `$` and emoji aren't punctuation, so C++ isn't C, but C# is.
- Words that end in two or more single letters, each followed by a dot, keep the last dot, as in
  D.C. or J. R. R. They're the same words without it. The ogre adds no full stop after that dot,
  even outside a quotation mark.
- The ogre says words back from its own side, with no grammar, so "you" always becomes "me".
- Replaced words don't count toward the ending unless they're said again.
- Besides an empty line, `walk`, `walk on`, `go`, `go on`, `next`, `pass`, `skip`, `spin`, `ok` and
  `okay` walk on. Any line but a command sets off for the first crossroads.
- A line is a question if it ends in `?`, ignoring any spaces, `!`, quotation marks and invisible
  characters after that. If it would otherwise correct or walk on, I'm told to say it without the
  question mark.
- `help`, `rules`, `quit`, `exit`, `bye` and `goodbye` are commands at every prompt, when they're
  the whole line. Quitting, the end of the input and all three endings exit with 0.
- Hints are free, and count words that were put down, with their feelings. When Kadek advises such
  words, he quotes them and names the hand. He gives up on a happy ending only when no corrections
  can reach one. A hint comes within a second.
- If old words would be misread after their hand, as in `home in a pickle`, the hint also gives a
  line to type, with the words in square brackets.
