# Notes

## Rules that must always hold
1. The dog is told only what's near it and the whistles that have reached it, so only whistles can
   tell it of the gates. With the same seed and replies, every turn's dog view and sheep are the same
   with gates as without.
2. The dog hears the shepherd's whistles in the order blown, each once, and never more than the game allows.
3. A whistle takes longer to reach a dog that's farther away, and is heard after just the delay that
   the shepherd was told.
4. The same seed, options and moves always give the same sheep, gates and score, in later versions too.
5. A slow or garbled reply loses one turn, and is never applied to the next. A slow reply that comes
   within the grace loses only its own turn, whatever was printed before it, unless that program's
   last three turns were unanswered. README.md gives this rule's limits.
6. No sheep is lost or counted twice, and no two animals share a square.
7. The replay shows what was really whistled, heard and done.
8. What a program last wrote to standard error before it ended is always shown, except that Ctrl-C or
   another signal to the referee may lose the unfinished turn's. With `--games`, that's only for a
   program that ends by itself, and not one that the referee kills.
9. A gate scores at most once, only in its order, and never in a turn after the first sheep was penned.
10. Each game on a scorecard has just the score and the lost turns that its replay would show, if it
    were played alone with that seed and the same replies.
11. A scorecard's total is exactly the sum of the scores above it.
12. Once a program has started, nothing that it prints or exits with gets it refused. No program is run
    outside the sandbox to find out whether it can start.
13. If every turn is answered, it makes no difference how a program's lines are split into writes, so
    long as each reply ends in time. The limit is a debugging line that begins with the next turn's
    number: it's that turn's reply if it ends in that turn's time.

## Other rules
- The dog starts two squares south of the shepherd, and may cross the pen. The flock starts at the
  other end, in an area of 9 by 9, so there can be at most 81 sheep.
- A whistle's delay is fixed by where the dog was when it was blown. Two can arrive in one turn.
- A whistle over the allowance is shown in the replay, and never heard.
- The fence is the ring of `#` on the map, so a gate's middle has at least 4 squares between it and that.
- The whole flock includes a sheep that's penned in the turn when a gate is judged.
- Gates that are left when the turns run out, or a program ends, aren't called missed, and stay on
  the last map.
- Case and extra spaces don't matter in a reply, and one of over 80 bytes is garbled.
- Lines other than the reply are ignored. If several could explain a lost turn, the replay gives the
  first. It quotes at most 81 bytes of a line, or of half of one.
- Without `--fast`, each turn takes its full time, and a pause for the shepherd takes the whole
  grace, so that the dog can't tell how long the shepherd thought. It can still notice the pause.
- When the game or the referee ends, both programs are killed, with anything that they started.
  The game doesn't wait for more messages, and those already written count as its last turn's.
- With `--games`, a program's last messages are those of the last two turns in which it wrote any,
  since a crash's can be split between two. They come before that game's line.
- A scorecard that can't be written gets the replay's message: "the replay was lost".
- A sandboxed program gets none of the user's variables, and a PATH of just the system's folders. If
  the user's own limit on memory is under 1 GB, it gets that limit.
- In the sandbox, a program for another processor is refused even if Linux has an emulator for it.
- A text file whose first line has a Windows ending gets that advice even if it has no `#!`.
