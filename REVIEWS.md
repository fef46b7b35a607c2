# Reviews

## 2027-01-08, after `--games`

I found one bug, a small one. I found none in the game's rules, the scores or the totals.

### What I tried
- **Scorecards.** Each of 100 games with two gates scored what it does alone. The card was the same
  after stopping the referee 15 times, and after removing its own file. Removing the dog's file, or
  Ctrl-C, gave no total. In 2,100 games, no message of a killed program was shown.
- **Limits.** 5,000 layouts with 3 gates and 1 to 81 sheep, 100,000 turns (11 s, 2.5 MB), the most
  turns and whistles, and huge times. README.md's figures for the example pair are right.
- **Replies.** Odd case, spaces, numbers and bytes, 80 and 81 bytes, two replies, half a line, runs
  of slow ones, floods, and crashes before, during and after the last reply.
- **Programs.** C, Go, Node, Perl and Bash; odd file names and links; closed and full output
  streams; and 28 calls from inside the sandbox.

### Bug: a program that Linux can't start is reported as having played and scored 0
**Input.** A dog that was compiled for another processor, such as one brought from a Raspberry Pi.
On x86-64, with any Go program as dog.go:

    GOARCH=arm64 go build -o dog dog.go
    tmp/main play examples/shepherd.py dog --fast --seed 20 --games 2

**The right answer** is a refusal, with exit code 2 and no scores. README.md gives "2 if it couldn't
start", and it and the ticket say that a scorecard then stops with no total. README.md's only
exceptions are for a script's interpreter. With `--no-sandbox`, the same command does print
`sheepdog: can't run dog: it isn't a program`, and exits with 2.

**What it did.** It exited with 1, and gave the pair a total and an exit code of a dog that never ran:

    Seed 20: penned 0 of 6 sheep, scored 0.
    The game stopped on turn 1, because the dog exited with code 101.
    Seed 21: penned 0 of 6 sheep, scored 0.
    The game stopped on turn 1, because the dog exited with code 101.
    Total for 2 games: 0

The only hint is `dog: stopped: Exec: the program can't be run inside its sandbox`, on standard
error, which README.md suggests keeping off the projector. It also blames the sandbox wrongly.
Without `--games`, the replay ends with `Score: 0`, and the exit code is 1.

The same happens with a compiled program that's cut short, one whose loader is missing (as when it
was built for musl), an object file, and a script that's still open for writing. `--no-sandbox`
refuses each of these with exit code 2.

### For the owner to decide
These follow README.md or NOTES.md, so they aren't bugs, but each could hurt a pair.
1. **A scorecard doesn't show lost turns.** The example dog, made 300 ms slow on turns 30 to 32,
   totals 1,664 in place of 1,916 on `--seed 20 --games 3`, with exit code 0 and no other sign. A
   dog that never replies just scores 0. If a busy machine were the cause, playing the seed again
   wouldn't show it. Should a game's line count its lost turns?
2. **There's an easy cheat that README.md doesn't list.** In the sandbox, the shepherd calls
   `os.sched_setaffinity(0, {n})`, and the dog reads it with `os.sched_getaffinity(pid)`, trying the
   few process ids below its own. With `--whistles 0` and without `--fast`, the dog got a new number
   from 0 to 3 in each turn, with no delay and no trace in the replay. Whoever reads the winners'
   code should know to look for it.
3. **The examples, saved with Windows line endings, score 0 with exit code 1.** With
   `#!/usr/bin/env python3`, that counts as `env` not finding the interpreter, so the child gets
   `'python3\r': No such file or directory`, and not the referee's own advice on line endings. A
   script whose interpreter the sandbox can't read also scores 0, just as in the bug above.
4. **A line that begins with a turn's number is its reply, whatever was meant.** `print(2, "sheep
   near")` before each reply loses turn 2. A reply to turn 2 that's numbered 3, and outlasts its
   pause, is carried out in turn 3, though SPEC.md says that it's never applied to the next.
5. **With `--fast --games`, a crash just after a game's last reply can go unseen.** Its traceback
   was shown without `--fast`, and not with it. The score is the same.
