# Notes

## Open questions
- **Should a reply carry something that can't be guessed, in place of the turn's number?** Text that
  misses the pause, and happens to start with the next turn's number, counts as that turn's reply.
  That takes a reply that's both slow and garbled: numbered too high, or `2 3 e` with a stall after
  the `2`. A code word for each turn would stop that, but is harder for a child to write.
- **Is reading the winners' code enough against cheats?** A sandboxed pair can signal without
  whistles in the ways that README.md lists. For one, 8,000 blank lines on the shepherd's standard
  error delay the dog's next view by about 4 ms, which the dog can measure. Closing them all would
  take a separate machine for each program.
- **Should a slow shepherd pay a whistle too?** The dog can notice the pause, so being late on purpose
  is a free signal, though the replay shows it. The spec says that it loses one turn, so that's all
  that it costs.
- **What if a program ends?** The game stops at the first turn that it doesn't answer, and the score
  so far stands.

## Rules that must always hold
1. The dog is told only what's near it and the whistles that have reached it.
2. The dog hears the shepherd's whistles in the order blown, each once, and never more than the game allows.
3. A whistle takes longer to reach a dog that's farther away, and is heard after just the delay that
   the shepherd was told.
4. The same seed and moves always give the same sheep and score, in later versions too.
5. A slow or garbled reply loses one turn, and is never applied to the next. A slow reply that comes
   within the grace loses only its own turn, whatever was printed before it, unless that program's
   last three turns were unanswered.
6. No sheep is lost or counted twice, and no two animals share a square.
7. The replay shows what was really whistled, heard and done.
8. What a program last wrote to standard error before it ended is always shown.

## Other rules
- A whistle's delay is fixed by where the dog was when it was blown. Two can arrive in one turn.
- A whistle over the allowance is shown in the replay, and never heard.
- A dog that loses a turn is still sent that turn's view and whistles.
- The dog starts two squares south of the shepherd, and may cross the pen. The flock starts at the
  other end, in an area of 9 by 9, so there can be at most 81 sheep.
- A turn's reply is the first line that begins with its number. Case and extra spaces don't matter,
  and a line of over 80 bytes is garbled.
- Half a line is dropped when the next turn starts, and what follows it is read as a new line.
- Other lines are ignored. If several could explain a lost turn, the replay gives the first. It
  quotes at most 81 bytes of a line, or of half of one.
- Without `--fast`, each turn takes its full time, and a pause for the shepherd takes the whole
  grace, so that the dog can't tell how long the shepherd thought.
- A sandboxed program gets none of the user's variables, and a PATH of just the system's folders.
- When the game or the referee ends, both programs are killed, with anything that they started.
