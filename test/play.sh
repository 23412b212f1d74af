#!/bin/sh
# Plays the built program, $PROGRAM. It runs in an empty folder.
set -eu

expect_text() {
  grep -qF -- "$1" out || { echo "expected '$1', but the game ended with:"; tail -n 20 out; exit 1; }
}

# The game in README.md.
printf '%s\n' Susan 'fried bananas' geese 'my house' '' '' '' 'name rice' 'fear the Moon' |
  "$PROGRAM" --parade 1 > out
expect_text 'YOU WIN'
if grep -q '.\{80\}' out; then echo "a line is too wide"; exit 1; fi

# A player who waits for each prompt before answering, and does as the hints say, wins.
mkfifo said heard
"$PROGRAM" < said > heard &
exec 3> said
: > out
turn=0
advice=
while IFS= read -r line; do
  printf '%s\n' "$line" >> out
  case $line in
    *'What is your name?') echo Susan ;;
    *'having for supper?') echo rice ;;
    *'be afraid of?') echo geese ;;
    *'where do I live?') echo my house ;;
    '(Press Enter'*) echo ;;
    '(Say someone'*) echo "$kind" ;;
    '(Correct a hand'*)
      case $advice in
        '') echo hint ;;
        *'Just walk on'*) echo ;;
        *'Put "'*) echo "$advice" | sed 's/.*Put "\(.*\)" in his \([A-Z]*\) hand.*/\2 \1/' ;;
        *)
          turn=$((turn + 1))
          hand=$(echo "$advice" | sed 's/.*in his \([A-Z]*\) hand.*/\1/')
          kind=$(echo "$advice" | sed -E 's/.*Put .*(somebody|food|fright|nearby|far) .*/\1/')
          echo "$hand thing $turn"
          ;;
      esac
      advice=
      ;;
    'Kadek counts'*) advice=$line ;;
    *) if [ -n "$advice" ]; then advice="$advice $line"; fi ;;
  esac >&3
done < heard
exec 3>&-
wait $!
expect_text 'YOU WIN'

# Bytes that aren't text, an escape code and a very long answer all get to the end of the walk.
{
  printf 'Su\377san\r\n\033[2Jrice\n'
  yes honk | head -n 50000 | tr '\n' ' '
  printf '\nmy house\n\n\n\n\n\n'
} | "$PROGRAM" --parade 1 > out
expect_text 'The ogre stayed'
if grep -q "$(printf '\033')" out; then echo "an escape code was printed"; exit 1; fi

# Very long words are put down, and said again: as a question, as the wrong sort, and as their own.
honks=$(yes honk | head -n 50000 | tr '\n' ' ')
printf '%s\n' Susan "$honks D.C." geese 'my house' '' '' '' 'supper Mars' hint \
  "home $honks D.C.?" "home $honks D.C. (far)" "home $honks D.C. (food)" |
  "$PROGRAM" --parade 1 > out
expect_text 'send him off smiling'
expect_text 'without the question mark'
expect_text 'OGRE (firmly)'
expect_text 'YOU WIN'

# Very long words are asked about and tried in a plan, which then comes true.
printf '%s\n' Susan "$honks D.C." geese 'my house' '' 'home?' '' '' 'supper Mars' \
  "what about $honks D.C.?" "what about $honks" "why $honks" "what if home $honks D.C.?" \
  "home $honks D.C." |
  "$PROGRAM" --parade 1 > out
expect_text 'put down from SUPPER'
expect_text 'never held those words'
expect_text 'would leave happily'
expect_text 'YOU WIN'
if [ "$(grep -c 'Fondness 8, grudges 6.$' out)" -ne 2 ]; then echo "the boards differ"; exit 1; fi

# Very long words are fixed to short ones, and back. A line of nothing but "typo" gets the form.
printf '%s\n' Susan "$honks" geese 'my house' '' 'typo home fried bananas' look \
  "typo home $honks D.C." "typo name $honks D.C." "$(yes typo | head -n 50000 | tr '\n' ' ')" \
  '' '' 'name rice' 'fear the Moon' |
  "$PROGRAM" --parade 1 > out
expect_text 'food      fried bananas'
expect_text 'already holding'
expect_text 'the right spelling'
expect_text 'honk D.C.'
expect_text 'YOU WIN'

# Very long words follow an arrow and an initial, and are asked about as the ogre says them. A great
# many closing marks don't hide a command.
printf '%s\n' Susan rice geese Mars '' "home =>A. $honks of my own (far)…" \
  "what about in A. $honks of your own (near)？" "what about in $honks of your own" \
  "help $(yes '!' | head -n 50000 | tr '\n' ' ')" |
  "$PROGRAM" --parade 1 > out
expect_text 'far away  A. honk'
expect_text 'In all: fondness 1, grudges 0.'
expect_text 'never held those words'
expect_text 'TO WIN'

# The help and the talk fit the screen.
printf '%s\n' Susan rice geese Mars '' help why 'what if I walk on' 'what if' 'what is Nyepi' \
  typo 'typo home beans' |
  "$PROGRAM" --parade 1 > out
expect_text 'day of silence, and begins'
if grep -q '.\{80\}' out; then echo "a line of talk is too wide"; exit 1; fi

# The first crossroads has the longest search, and twenty hints there take under a second each.
started=$(date +%s)
{
  printf '%s\n' Susan 'fried bananas' geese 'my house' ''
  yes hint | head -n 20
} | "$PROGRAM" --parade 1 > out
if [ "$(grep -c 'Kadek counts' out)" -ne 20 ]; then echo "a hint is missing"; exit 1; fi
if [ $(($(date +%s) - started)) -ge 20 ]; then echo "the hints are too slow"; exit 1; fi
