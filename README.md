# Whistle and Sheepdog

This is a herding game for pairs at a coding club. One of you writes the **shepherd**, a program that
sees the whole paddock but can only whistle. The other writes the **dog**, which can run but sees
only nearby squares. You have 12 whistles for a whole game, so invent a good code!

`sheepdog` is the referee. It runs both programs, carries the whistles, and prints a replay.

To start, read [Your first game](#your-first-game), [The rules](#the-rules) and
[Writing a program](#writing-a-program). If you're the organizer, also read
[Running a contest](#running-a-contest).

## Your first game

You need Linux 5.13 or later with Landlock, and Python 3.8 or later for the examples. In this folder,
build the referee, and then play the example shepherd with the example dog:

    stet build -o tmp/sheepdog
    tmp/sheepdog play examples/shepherd.py examples/dog.py --seed 20 --fast

The replay has a line and a map for each turn. Here are a few of its lines:

    Seed 20: 6 sheep, 200 turns, 12 whistles.
    turn 18 | shepherd whistled fall, due on turn 21 | dog ran ne | 0 penned
    turn 21 | shepherd kept quiet | dog heard fall and ran e | 0 penned
    Penned 6 of 6 sheep in 109 turns, with 4 whistles.
    Score: 731

Copy the examples, change them, and try to beat that. The seed chooses the game, so another number
puts the pen and the sheep somewhere else. Leave out `--fast` to watch the game as it's played, add
`--no-maps` for just the lines, or add `> replay.txt` to keep it. `tmp/sheepdog play --help` lists
the options.

## The rules

| On the map | |
|-|-|
| `.` `#` | Grass, 36 squares by 18, and the fence round it. North is up. |
| `=` `H` | The pen, which is open on every side, and the shepherd, who stands in its middle |
| `D` `o` | The dog, and a sheep |
| `1` `2` `3` | A gate, if the game has any. The dog sees only grass there. |

In each turn both programs think at once. Then:

1. **The shepherd may whistle** `high`, `low`, `rise` or `fall`. They mean whatever you agree on.
   A dog that's up to 7 steps away hears it next turn, one that's 8 to 15 away in two turns, and so
   on. A diagonal step counts as one. Whistles always arrive in the order blown.
2. **The dog may take a step** in any of eight directions, unless the fence, a sheep or the shepherd
   is there.
3. **Each sheep may take a step,** but never diagonally. Within 2 steps of the dog it flees, by
   whichever way keeps it nearest the middle of the flock. A lone sheep zigzags. Otherwise it
   grazes, or drifts toward the flock and away from the fence. Only a fleeing sheep goes into the
   pen, and then it's in for good, and leaves the map.

Each penned sheep scores 100. Pen them all, and you also get 1 for each spare turn and 5 for each
spare whistle.

## Writing a program

A program is one executable file (`chmod +x`): a script that begins with a `#!` line, or a compiled
program. Save a script with Unix line endings, as it's refused if its first line has a Windows one.

It keeps running for the whole game. In each turn it reads a view, up to the line `end`,
and prints one line: **the turn's number and one word**. Flush it, unless you're using Python.

    The shepherd reads                        The dog reads
    turn 2                                    turn 2
    whistles 11                               heard rise
    delay 1                                   ..===..
    ######################################    ..=H=..
    #....................................#    ..===..
    (18 more rows)                            ...D...
    end                                       .......
                                              .......
                                              .......
                                              end

- **The shepherd** is told how many whistles are left, and how many turns one would take now. It
  replies `2 high`, `2 low`, `2 rise`, `2 fall` or `2 quiet`.
- **The dog** is told the whistles that have just reached it, if any, and sees 3 steps each way. It
  replies `2 n`, `2 ne`, `2 e`, `2 se`, `2 s`, `2 sw`, `2 w`, `2 nw` or `2 stay`.

You have 200 ms for each reply (`--time`), and 2 s more for the first (`--grace`). A slow or garbled
reply [loses that turn](#lost-turns), so the shepherd keeps quiet or the dog stays. If a program
ends, the game stops at the first turn that it doesn't answer, and the score so far stands.

To debug, print to standard error, which is shown just above that turn's line in a replay. Of more
than 8,192 bytes in a turn, you see the first 4,096 and the last 4,096, so the reason for a crash isn't
lost. If you stop the referee with Ctrl-C, the unfinished turn's messages aren't shown.

Your program runs in [a sandbox](#the-sandbox), so it can't use your other files or the network.
`sheepdog sandbox` runs one program there with no game, so that you can type views to it or pipe them
in. This gives the example dog the view above:

    printf '%s\n' 'turn 2' 'heard rise' ..===.. ..=H=.. ..===.. ...D... ....... ....... ....... end |
      tmp/sheepdog sandbox examples/dog.py

In the examples' code `rise` means east, so it replies:

    2 e

## Gates

With `--gates 1`, `2` or `3`, you have to drive the flock through gates before you pen it, and only
the shepherd can see where they are. Each gate adds 50 turns to the 200, unless `--turns` is given.
You still have 12 whistles.

    tmp/sheepdog play examples/shepherd.py examples/dog.py --seed 20 --fast --gates 2

Here's part of that game's first map:

    #........===.........................#
    #........=H=.........................#
    #........===.........................#
    #.........D....................o.o...#
    #..............222........o..........#
    #..............222..........111......#
    #..............222..........111......#
    #...........................111..o...#

And here are a few of its lines:

    Seed 20: 6 sheep, 2 gates, 300 turns, 12 whistles.
    turn 57 | shepherd whistled rise, due on turn 60 | dog ran n | 0 penned | passed gate 1
    turn 184 | shepherd kept quiet | dog ran sw | 0 penned | passed gate 2
    Passed 2 of 2 gates.
    Penned 5 of 6 sheep in 300 turns, with 12 whistles.
    Score: 1700

- **A gate** is a patch of grass, 3 by 3, and blocks nothing. The shepherd's map shows it as its
  number, under any animal, until it's passed or missed. Then it's grass again.
- **Where they are** is fixed by the seed and the number of sheep, and adding a gate doesn't move the
  earlier ones. A gate's middle is at least 5 steps from the fence and the shepherd, and 4 from any
  other gate's middle. No sheep starts on one. Each is equally likely to be anywhere that's allowed.
- **To pass a gate,** have at least 4 sheep, or more than half of the whole flock, standing on it
  after the sheep have moved, with the dog within 3 steps of one of those sheep. Only the
  lowest-numbered gate that's left can be passed, so it's one a turn at most.
- **When the first sheep is penned,** every gate that's left is missed for good, and the turn's line
  ends with something like `| missed 2 gates`. A gate that's passed in that same turn still counts.
- **Each gate passed scores** 100 for every sheep in the whole flock, even if a program ends later.
  Penned sheep still score 100 each. Spare turns and whistles only count if you pass every gate and
  pen every sheep.

## Running a contest

1. **Copy the entries first,** and play the copies. Each game reads the programs' files afresh, so a
   file that's saved during a contest changes the games that are left.
2. **Give every pair the same long seed,** which none of them has seen.
3. **Use `--gates 2 --games 10`.** Gates are what make a pair need its code, and ten games even out
   the luck.
4. **Leave out `--fast`.** With it, the dog can tell how long the shepherd thought, and a pair could
   use that in place of whistles.
5. **Allow up to about ten minutes for each pair,** plus any pauses. A shepherd that's always a little
   slow makes every turn take 2.2 s without `--fast`, so that pair could take nearly two hours.
6. **Don't hold up the referee,** as Ctrl-Z does. That can let a slow reply count, and so change a
   score. It costs a prompt program no turn, unless it prints more than its pipe holds, 64 KB, in
   that turn.
7. **Read the winners' code,** since [the sandbox](#the-sandbox) doesn't stop every cheat.

**Why two gates?** Without gates, a dog that ignores every whistle and counts its steps from
the pen does about as well as the example pair, which averages 632 on seeds 1 to 100. No counting can
tell a dog where a gate is. With two gates such a dog averages about 700, and the pair 1,425. Two
also leave plenty to improve, and are still within reach: the examples finish the
whole course in 75 of those games with one gate, 37 with two, and 20 with three.

### The scorecard

`--games N` plays from 1 to 100 games, on the seed and those that follow it, and prints a scorecard
in place of the replay. Both programs are started afresh for each game, and the other options apply
to every game.

    tmp/sheepdog play examples/shepherd.py examples/dog.py --seed 20 --games 3 --gates 2 --fast

A line is printed as each game finishes, and then the total:

    Seed 20: passed 2 of 2 gates, penned 5 of 6 sheep, scored 1700.
    Seed 21: passed 0 of 2 gates, penned 6 of 6 sheep, scored 600.
    Seed 22: passed 2 of 2 gates, penned 6 of 6 sheep, scored 1861.
    Total for 3 games: 4161

To see a game's replay, play its seed alone: here, `--seed 21 --gates 2` with no `--games`. It's the
same game, so long as the programs give the same replies.

If either program lost a turn, that game's line is followed by one like `Lost turns: shepherd 0, dog 3.`
It counts the turns that the replay would call lost, for any reason, so not the one in which a game
stops. If a program that's usually prompt has some, the machine may have been busy.

If a program ends during a game, that score stands, a `The game stopped` line follows, and the other
games are still played. The exit code is then 1. If a game can't start or the scorecard can't be
written, the referee stops there with no total, and with exit code 2 or 3. The last seed can't be
over 18446744073709551615.

The programs' own messages are left out, except that one that ends by itself has its last ones shown
on standard error, so that a crash is explained. Add `2> errors.txt` to keep those off the projector.
With `--fast --games`, a crash just after a game's last reply can go unseen. The score is the same.

### The sandbox

Each program runs in a sandbox. It can read its own file and the system's programs and libraries,
but it can't write files, open sockets, send signals or start other programs. For a language that
needs more, use `--no-sandbox`, but only with programs that you trust.

A sandboxed program may have **1 GB of memory** (1,024 MB), and can't raise that. Asking for more
fails, and if the program then ends, that's an ordinary crash. Memory counts once it's asked for, even
if it's never used, so a build with `-fsanitize=address` won't start, and on a very large machine Java
may need `-Xms64m`. The main stack and shared memory aren't counted, so this stops an accident and not
a cheat. With `--no-sandbox` there's no limit.

Here are some cheats to look for when you read the winners' code. A pair could still signal by locking
a system file, by watching a file's size (even the replay's), by losing turns on purpose, by
reading the other's processor time or the processors that it may use, or by delaying the next turn with
a flood of prints or other load. A dog that guessed the seed could also work out where the gates are.

## When something goes wrong

### Lost turns

**The game pauses for every missing reply,** whatever else you've printed, for up to 2 s (`--grace`)
to let you catch up. A turn is *unanswered* if no line with its number has come by its end, including
any pause. If your last three turns were all unanswered, you only get a pause in turns 10, 20, 30 and
so on. Each program is counted separately. A reply that outlasts its pause, or gets none, can lose
later turns too.

Only the number says which turn a line is for. One that comes in a turn's time with that turn's
number is its reply, whatever was meant, even a late reply numbered too high. So a debugging line that
begins with the next turn's number, such as `2 sheep near` after reply 1, is that turn's reply if it
ends in that turn's time. Print such lines to standard error.

A line can be written in pieces, and is judged whole, in the turn when its line end comes. Half a line
is only dropped when a turn ends unanswered for that program. That has two limits: text with no line
end spoils the reply that follows it, as in `garbled: "thinking2 stay"`, and after an unanswered turn
the rest of a line is read as a new one.

For an unanswered turn, the replay gives the first of these reasons that applies:

| `lost the turn` | |
|-|-|
| `(garbled: "north")` | In the turn's time, a line came with neither its number nor an earlier turn's. |
| `(answered turn 1)` | In the turn's time, a line came with an earlier turn's number. Turns count from 1. |
| `(no line end after "2 e")` | Half a line was left at the end of the turn, including any pause. |
| `(too slow)` | Anything else |

A reply with the right number is `too slow` if it comes in the pause, and `garbled` if it comes in
time with a wrong word.

### Programs that are refused

A program that Linux can't start is refused, with exit code 2 and no score. That includes one that's
compiled for another processor, cut short, not linked, or missing its loader. Once a program has
started, nothing that it prints or exits with gets it refused.

In the sandbox, the referee has to tell this from the start of the program's own file, and from whether
the interpreter or loader that it names is there. So a program still counts as ending on turn 1 if:
- `env` can't find its interpreter.
- Its interpreter or loader is damaged, or is somewhere the sandbox can't read, such as your home folder.
- Its file is still open for writing.
- It's a 32-bit program for this family of processors, which the sandbox doesn't let play.
- Linux starts it and it fails at once, as when a library is missing, or it's cut short past its
  headers. That's so with `--no-sandbox` too.

Compiled programs are only checked on x86 and Arm machines.

### Exit codes

| `sheepdog play` exits with | When |
|-|-|
| 0 | Every game was finished. |
| 1 | A program ended during a game, and stopped it. |
| 2 | A game couldn't start, because of an option, a refused program or a Linux without Landlock. |
| 3 | The replay or the scorecard couldn't be written. |
| 141 | Whatever was reading it has stopped, as `head` does. The referee gives no message for this. |

`sheepdog sandbox` refuses the same programs as a game does, with exit code 2. Otherwise it exits with
the program's own code.

## What's proved, and what's tested

`stet prove --thorough` checks the proofs, and `stet test --thorough --scripts` runs the tests. The
tests in src/ use simulated time, and those in src/end_to_end/ play whole games, with a file for each
subject. The scripts in test/ use real processes, and one of them runs this page's examples.

### What's proved

- **The dog's view** depends only on the turn, the whistles that it has just heard and the squares
  within 3 steps. In each turn, each program's own view is queued for it once, even if it has fallen
  behind, and nothing else is. Sending it down the right program's pipe is only tested.
- **The whistles** in the dog's view are only the shepherd's, in the order blown, each once, and
  never more than the game allows. Each is in the dog's view after exactly the `delay` that the
  shepherd was told, which grows with distance.
- **A reply** only counts if it's the first line with this turn's number, and came before the
  referee called time. Its move or whistle is carried out, unless the way is blocked, no whistle is
  left, or the game stops in that turn. A dog that loses a turn stays put, and a shepherd that loses
  one spends no whistle. Splitting the output into lines, numbers and words, telling whose it is,
  and calling time at the right moment are only tested.
- **The sheep,** loose and penned, always add up to the flock. No two animals share a square, none
  stands on the shepherd, and no loose sheep is left in the pen. A turn pens no more sheep than were
  both beside the pen and within 2 steps of the dog. A frightened sheep never chooses a step toward
  the dog, and only chooses to stand still if it has no step away. A calm one never chooses a step
  into the pen. Only tests check that each sheep then takes the step that it chose.
- **Gates** are only placed where the rules allow. Each is passed just when the rules say: at most
  once, and in its order. Once a sheep is penned, all that are left are missed. With the same seed
  and replies, the sheep and the dog's view are the same whatever the gates. Only tests check that
  each allowed place is as likely, and that adding a gate moves no other.
- **The score** is worked out as the rules say. With the same options, more sheep always beat fewer
  if as many gates were passed, and passing more gates never scores less.
- **A scorecard's** line for a game ends with its score. The total is exactly their sum, and only
  comes once every game has its line. Each game has as many sheep, gates, turns and whistles, and as
  much time, as it would alone. With `--seed`, each has the next seed. The turns that are counted as
  lost are just those that the replay's record has as lost. Only tests check that a random seed is
  followed by the next ones, that a game goes just as it does alone, and that its count is printed.
- **The replay's record** of a turn has the real replies, the whistles blown and heard, whether the
  dog was blocked, the number penned, and the gates passed and missed. Working out why a turn was
  lost is only tested.
- **A program's messages** keep the first and last 4,096 bytes of what's read from it in a turn, and
  all of it if there are at most 8,192. Reading them all, and showing them, are only tested.

The compiler also checks that the game's rules can't reach a clock, a file or any randomness but the
seed's, so the same seed, options and moves always give the same sheep, gates and score.

As it runs, the referee checks that no turn is played after the game is over, that the flock is laid
out on free squares, and that there's room for each gate.

### What's only tested

The proofs stop short of putting the results into words and printing them. So the text of the maps,
the dog's view and the replay is only tested, even the `Score:` line. Nor is it proved that a game is
played to its end, or that its score is taken from how it ended. Tests check those, and these too:

- A saved seed still gives the same game after a change to the referee. Both replays above are
  pinned, with their replies in src/golden/. So are six more games, and five seeds' gates.
- The game pauses when it should, and a slow or garbled reply loses only its own turn, within the
  limits above. Generated games are compared with a plain model, in src/model.tests, for each turn's
  line in the replay, all that both programs are sent, and how long the game takes.
- It makes no difference how a program's lines are split into writes, within the limits above.
- The right programs are refused. Scripts and damaged compiled programs are compared with what Linux
  starts.
- The right messages are shown beside a scorecard.
- A prompt program that prints little loses no turn when it's the referee that's held up.
- The sheep bunch together, the turns take the right time, and the exit codes are as listed.
- The sandbox stops what it should, memory is limited, and no program is left running.
