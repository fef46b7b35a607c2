# Reviews

## 2027-01-08, after `--games`

I found one bug, a small one. I found none in the game's rules, the scores or the totals.

### What I tried
- **Scorecards.** Each of 100 games with two gates scored what it does alone. The card was the same
  after stopping the referee 15 times, and after removing its own file. Removing the dog's file, or
  Ctrl-C, gave no total. In 2,100 games, no message of a killed program was shown.
- **Limits.** 5,000 layouts with 3 gates and 1 to 81 sheep, 100,000 turns (11 s, 2.5 MB), the most
  turns and whistles, and huge times. README.md's figures for the example pair are right.
- **Replies.** Odd case, spaces, numbers and bytes, 80 and 81 bytes, two replies, half a line, runs
  of slow ones, floods, and crashes before, during and after the last reply.
- **Programs.** C, Go, Node, Perl and Bash; odd file names and links; closed and full output
  streams; and 28 calls from inside the sandbox.

### Bug: a program that Linux can't start is reported as having played and scored 0
**Input.** A dog that was compiled for another processor, such as one brought from a Raspberry Pi.
On x86-64, with any Go program as dog.go:

    GOARCH=arm64 go build -o dog dog.go
    tmp/main play examples/shepherd.py dog --fast --seed 20 --games 2

**The right answer** is a refusal, with exit code 2 and no scores. README.md gives "2 if it couldn't
start", and it and the ticket say that a scorecard then stops with no total. README.md's only
exceptions are for a script's interpreter. With `--no-sandbox`, the same command does print
`sheepdog: can't run dog: it isn't a program`, and exits with 2.

**What it did.** It exited with 1, and gave the pair a total and an exit code of a dog that never ran:

    Seed 20: penned 0 of 6 sheep, scored 0.
    The game stopped on turn 1, because the dog exited with code 101.
    Seed 21: penned 0 of 6 sheep, scored 0.
    The game stopped on turn 1, because the dog exited with code 101.
    Total for 2 games: 0

The only hint is `dog: stopped: Exec: the program can't be run inside its sandbox`, on standard
error, which README.md suggests keeping off the projector. It also blames the sandbox wrongly.
Without `--games`, the replay ends with `Score: 0`, and the exit code is 1.

The same happens with a compiled program that's cut short, one whose loader is missing (as when it
was built for musl), an object file, and a script that's still open for writing. `--no-sandbox`
refuses each of these with exit code 2.

### For the owner to decide
These follow README.md or NOTES.md, so they aren't bugs, but each could hurt a pair.
1. **A scorecard doesn't show lost turns.** The example dog, made 300 ms slow on turns 30 to 32,
   totals 1,664 in place of 1,916 on `--seed 20 --games 3`, with exit code 0 and no other sign. A
   dog that never replies just scores 0. If a busy machine were the cause, playing the seed again
   wouldn't show it. Should a game's line count its lost turns?
2. **There's an easy cheat that README.md doesn't list.** In the sandbox, the shepherd calls
   `os.sched_setaffinity(0, {n})`, and the dog reads it with `os.sched_getaffinity(pid)`, trying the
   few process ids below its own. With `--whistles 0` and without `--fast`, the dog got a new number
   from 0 to 3 in each turn, with no delay and no trace in the replay. Whoever reads the winners'
   code should know to look for it.
3. **The examples, saved with Windows line endings, score 0 with exit code 1.** With
   `#!/usr/bin/env python3`, that counts as `env` not finding the interpreter, so the child gets
   `'python3\r': No such file or directory`, and not the referee's own advice on line endings. A
   script whose interpreter the sandbox can't read also scores 0, just as in the bug above.
4. **A line that begins with a turn's number is its reply, whatever was meant.** `print(2, "sheep
   near")` before each reply loses turn 2. A reply to turn 2 that's numbered 3, and outlasts its
   pause, is carried out in turn 3, though SPEC.md says that it's never applied to the next.
5. **With `--fast --games`, a crash just after a game's last reply can go unseen.** Its traceback
   was shown without `--fast`, and not with it. The score is the same.

## 2027-01-08, a second look

I looked where the review above didn't, and found two more bugs. Each can cost a pair a turn.
I found none in the game's rules. I didn't go through what README.md calls proved.

### What I tried
- **The rules, from outside.** A checker written apart from the referee agreed with 600 games
  (151,385 turns, 1 to 81 sheep, 0 to 3 gates, some random and garbled replies). It checked both
  programs' views, each replay line, the gates, the flight of sheep with room to move, and the score.
- **Time.** A reply at 196 ms counts and one at 204 ms doesn't. A dog's flood neither costs the
  shepherd a turn nor buys it time. I also tried times down to 500 µs, and 20,000 unread views.
- **The referee's surroundings.** Ctrl-Z and `fg` in a real terminal, ignored and blocked signals,
  no standard input, one processor, few file descriptors, and a full non-blocking output pipe. Five
  signals to the referee each left nothing running.
- **Programs.** Crashes in C, C++ and Rust; Java, which needs `--no-sandbox`; Python's libraries;
  one that forks or stops itself; the pair swapped; the referee as its own player; and control codes.
- **The sandbox.** It refused to change or signal another process, to open another's pipes or the
  terminal, and, with `sheepdog sandbox` by hand, to type into the terminal.

### Bug 1: with `--fast`, the end of a debugging line is taken for the next turn's reply
**Input.** A copy of examples/dog.py, with one more line at the end of its loop, after the reply:

    print("waiting for turn", int(turn) + 1)

    tmp/main play examples/shepherd.py dog.py --fast --seed 20 --games 10 --gates 2

**The right answer** is the example pair's 13,340, every time. The dog answers each turn properly and
in time, and the extra line doesn't begin with a number. NOTES.md says that a turn's reply is the
first line that begins with its number, and that other lines are ignored.

**What it did.** Ten runs gave ten different totals, from 12,040 to 14,942, with no sign of why. With
the same line printed as one f-string, all ten gave 13,340. Of 30 replays of seed 20 without gates, 7
had a turn like this, though the dog never printed the line `18`:

    turn 18 | shepherd whistled fall, due on turn 21 | dog lost the turn (garbled: "18") | 0 penned

It can also make a move that the dog never replied. A dog that does this after each view, with `turn`
as a number, should always stay:

    print(turn, "stay")
    print("plan:", end=" "); time.sleep(0.05); print(turn + 1, "s")

With `--fast --turns 3`, it ran south in turn 2 each time. With a plain `print("plan:", turn + 1,
"s")`, it ran south 1 to 3 times in 200 turns. I didn't see this bug without `--fast`.

NOTES.md does say that what follows half a line is read as a new line, so the owner may accept this.
I count it as a bug because one ordinary `print` of a whole line sets it off, at random, and README.md
gives no warning.

### Bug 2: holding up the referee costs a turn to a program that prints a lot
**Input.** A dog that, in each turn, thinks for 50 ms, prints 2,000 lines of 50 bytes to standard
error, and then replies. Play without `--fast`. Stop the referee 20 ms into turn 3, and resume it a
second later. I used SIGSTOP and SIGCONT, as test/held_up.py does for Ctrl-Z.

**The right answer** is no lost turn, as when the referee isn't stopped. README.md says that "a
program loses no turn when it's the referee that's held up, as by Ctrl-Z", and it allows floods.

**What it did.** `turn 3 | shepherd kept quiet | dog lost the turn (too slow)`, in each of six tries
with 100 to 250 KB a turn. With 50 KB, no turn was lost. It's a small bug, since few dogs print so much.

### For the owner to decide
1. **The dog can tell how long the shepherd thought, even without `--fast`.** In the sandbox,
   `time.clock_gettime(~pid << 3 | 2)` gives another process's processor time. With `--whistles 0`,
   a shepherd that spun for 0 to 90 ms sent a digit in each turn. The dog, trying the few process ids
   below its own, read 12 of 12, with no lost turn. NOTES.md says that full-length turns are there to
   stop this, and README.md's list of cheats doesn't have it.
2. **A program's memory has no limit.** A sandboxed dog took 3 GB. A program that hangs isn't killed
   until its game ends, so one child's endless `append` could use up the contest machine's memory.
3. **A shepherd that's always a little slow makes a contest last nearly two hours.** At 210 ms a
   reply, ten turns took 22 s, since each gets the whole pause. At that rate, README.md's contest
   takes 110 minutes for that pair, and prints nothing for the first 11.
4. **A scorecard can add up two different dogs.** I saved another dog over the file during game 2 of 3.
   Game 3 used it, and the total was printed with exit code 0. Contest entries should be copied first.
5. **A turn's messages come above its line in the replay,** under the turn before. README.md says
   that they're "shown after each turn", so a child could match them to the wrong turn.
6. **Holding up the referee lets a slow reply count.** A reply that took 3 s was carried out, because
   the referee was stopped for 4 s in that turn. Pausing a contest can change a score.
