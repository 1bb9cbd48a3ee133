# Hide From the Collector

This is a terminal roguelike for programmers who want a feel for incremental garbage collection. Rooms are heap objects, and one-way doors are references. After each of your turns, a tri-colour marker reads a few more doors. You win a floor by rewiring it so that, when marking ends, doors lead from the entrance to the treasure and the marker has missed it. There are seven floors, and each has a stricter write barrier than the last.

## Win your first floor
Build the game, and start floor 1 of seed 1. It needs a UTF-8 terminal of 80 by 24 or more.

    stet release -o out/collector
    out/collector new --seed 1

Press Space to close the help. You are the `@` in A2, and the treasure is the `$` in F4. The side panel's forecast says "spotted in 22 if you wait", so type these keys. The arrow keys work in place of `h`, `j`, `k` and `l`.

| Type | What happens |
|-|-|
| `jljlll` | You walk south, east, south and three rooms east to E4, which has the only door to the treasure. |
| `cl` | You cut a key from that east door, which copies the reference. |
| `xl` | You brick the door up, so the marker can't find the treasure that way. |
| `<` | You go home to the entrance. It's black by now, so the marker will never look there again. |
| `fk` | You fit the key on the north side, as a new door to the treasure. |

The forecast now says "hidden in 29 if you wait", and the map looks like this.

```
    A    B    C    D    E    F    G       ( ) white   { } grey   [ ] black
 1 :::  [ ]─→ ░         █    █            █ ▒ ░ the same, unexplored
     *   ↕              ↑                 @ you   $ treasure   ::: rock
 2 [@]←→[ ]  ( )  :::  ( )─→ █    █       * a door to a distant room
    ↕         ↕         ↕    ↑
 3 [ ]←→[ ]  ( )  ( )  ( )←─( )   █       The door from E4 to the treasure is
    ↕    ↕    ↕    ↕    ↕         ↑       bricked up, and the black entrance
 4 [ ]  { }─→{ }←→( )←→( )←─($)  ( )      has a new one. The marker will never
    ↕    ↓    ↕         ↓         ↓       look there again.
 5 { }←→( )─→( )  :::  ( )←→( )─→ █
```

Press `z` to rest until marking ends. The game says "The collector has lost a live object", and you've won the floor. Enter takes you down to floor 2, where the barrier sees that trick. `q` saves and quits, and `out/collector` by itself resumes the run.

## The rest of the game
`?` lists all the keys, `i` gives away the floor's loophole, and `g` shows the next move of a plan that wins from where you stand. `R` restarts the floor.

| Floor | Rooms, roughly | Usual pace | The barrier begins to watch | New hazard |
|-|-|-|-|-|
| 1 | 30 | 3 | nothing | |
| 2 | 45 | 4 | a key fitted in an empty doorway | `%` assists give the marker three more turns |
| 3 | 75 | 5 | a door that's bricked up | `#` sealed rooms can't be changed |
| 4 | 120 | 7 | the new target of an overwritten door | `!` safepoints shade what you carry |
| 5 | 180 | 10 | the door of a newly dug room | `H` halls are read one doorway a turn |
| 6 | 225 | 11 | the old target of an overwritten door | |
| 7 | 300 | 19 | stamps, which copy a whole room | |

If you're spotted, the game tells you how the mark came to the treasure. Of the doors that you had put in its way, it names the one nearest the treasure.

`b` looks back over the attempt, during play or after it. Left and right step one turn back and forward, and up and down step ten. `g` goes to the latest turn from which the guide can win, and counts a hint. Enter plays on from the turn shown, which drops the later moves and counts a retry. Esc and `b` return for free, as Enter does at the present turn.

Each turn has a line, such as `turn 24 d1n: dug L6; barrier M7; marker F1`. It gives the move, and the rooms that were first marked on that turn by digging, the barrier, a safepoint or the marker.

There are other ways to start a run, and one to print it.

    out/collector                          # resumes the saved run, or starts one
    out/collector new --seed 1 --floor 3   # starts a run, in place of the saved one
    out/collector new --script "1 1 s e"   # the same, with those moves played
    out/collector new --floor 7 --pace 5   # the same, with a slower marker
    out/collector script                   # prints the saved attempt as a script

## Scripts
A script is a line with a seed, a floor and moves. `solve` prints winning ones, and `replay` plays them from a file or standard input. The first one here is the win above.

    $ out/collector solve 1 --floor 1
    1 1 s e s e e e c1e xe < f1n
    $ echo '1 1 s e s e e e c1e xe f1s' | out/collector replay --explain
    1 1 spotted on turn 23: On turn 23 the marker read the south door of E4, and found the treasure. You had put that door where it had yet to look.
    $ out/collector solve 0 --count 1000 | out/collector replay | grep -c hidden
    7000

| Move | Meaning | Move | Meaning |
|-|-|-|-|
| `n` `e` `s` `w` | go through a door | `xe` | brick up the east door |
| `<` | return to the entrance | `d1e` | dig east, with a door to key 1's room |
| `.` | wait | `t` | trace this room onto the stencil |
| `c1e` | cut key 1 from the east door | `p` | stamp the stencil on this room |
| `f1e` | fit key 1 on the east side | `rnw` | swap the north and west doorways |

When its moves run out, a script waits for the floor to end, as `hidden`, `spotted` or `swept` (unmarked, but unreachable). Moves after the end aren't played, and `#` starts a comment. `replay --turns` prints each turn's line before a script's result.

## Fine points
**Paces.** `--pace N`, from 1 to 30, has the marker read N doorways a turn until you go down. A hall is still read one doorway a turn. You're never given a floor that can't be won, so `new` exits with 2 if it finds no win at that pace. Without `--seed`, it looks for a seed that has one. That's rare above pace 15 on floors 1 to 3, and above 20 on floor 4. A fast pace may leave no time to explore.

At a chosen pace, the guide's plan may begin with waiting at the entrance, where `.` and `<` are alike. Only rest with `z` if the hint offers it.

In a script, a pace goes straight after the floor, as in `1 1@5 s e`, and holds for that line alone. Results and `script` repeat it, unless it's the floor's usual one. `replay` plays any pace from 1 to 30, even one that can't be beaten.

**Starting from a script.** `new --script` doesn't wait when the moves run out. It exits with 2 if the script is malformed or has a move that's refused, or if the guide finds no win of its own at the script's pace. If your moves win all the same, it says so, and `replay --turns` shows them.

**Saving.** The run is saved in `collector.save`, or in the file that `--save` names. If the file is removed, the game writes it again. If `q` can't save, the game stays and says why, and another `q` leaves without saving.

**Two games with one save.** If another game has saved there since, yours leaves the file alone, and says "Not saved" if you play on. Two games that save at the same instant may still race, and then the later one wins. A game doesn't write a removed file if it has seen another's run there and you haven't played in it since it last saved. But it only looks once a second, and not while it's suspended, so one that never saw the newer run may bring back its older one.

**Exit codes.** `replay` exits with 1 if a line is malformed or has a move that's refused, and with 101 if it can't write its output. Any command exits with 2 for a bad option or file.

**Known limits**
- `R`, or a second Enter after looking back from a loss, drops the attempt without asking.
- An explanation doesn't mention an assist, even one that ended the floor.
- A paste that never ends locks the keyboard, Ctrl-C too.
- `replay --turns` takes far more memory at slow paces: about 300 MB for 10,000 lines at `7@1`.

## What's proved
The rules, the planner that finds wins, and the floor generator each have a plain form and a fast one. The terminal plays by the plain rules on the plain generator's floors, and `--turns` takes its lines from those too. `solve`, `replay`, the hints and the forecast use the fast forms. No proof rules out a crash or a hang, or covers what's shown on the screen.

**The rules**
- Both forms follow a short model, src/rules.stet. So from the same position they refuse the same moves for the same reasons, and end on the same turn with the same verdict.
- A marked treasure is `spotted`. Otherwise, when marking ends, it's `hidden` if doors lead to it from the entrance, and `swept` if not.
- Floor 1's barrier watches nothing, each later floor's watches strictly more, and the complete barrier after floor 7's can't be beaten.
- A move itself marks just what its floor's barrier watches, what it carries into a safepoint, and a room that it digs. This leaves out entering an assist.
- A refused move changes nothing but the message.

**Hints, the forecast and paces**
- A hint begins a plan that wins, and if you follow it there's another, until the floor is won. After any other move there may be no hint, even if you can still win.
- At the entrance, the hint is never to go home, and `<` follows a hint to wait as `.` does.
- The forecast's verdict and number of turns are what waiting would give.
- If `new` accepts a pace, you get the seed's own floor at that pace, and a retry gives that floor at the chosen pace or else the usual one. `new` may refuse a pace that could be beaten, but it then says that a script's moves win exactly if they do.

**Looking back**
- If a run has a record of this attempt's moves, there's one for each turn, and they lead from the floor's start to your position.
- Playing on from a turn gives the position and the record that you had then, keeps the map and counts one retry. Nothing else in looking back changes the run, apart from `g`'s count of hints.

**Saves**
- The save format gives back the very run that was put in it, marker and all.
- A game only writes after finding the file missing, or holding the run that it remembers as saved. Another game could still save between that read and the write.
- Each try at saving writes your run, finds it already there, or fails, unless the game has no new play and has seen another's run. Such a game writes nothing from then on, even to a removed file, until you play on in it.
- `script` writes no file.

**Checked on every call**
- Every floor, at any pace that `new` accepts, comes with moves that were played to a win. It's proved that this check follows the rules, and can't be skipped.
- A floor from the fast generator has no door into rock or off the floor, or else the program panics.
- A hint only offers `z` if a rest, tried on a copy of the run, keeps to the plan.
- A saved plan that doesn't win is forgotten, and so is a saved record that doesn't lead to exactly the saved game.

## What's only tested
- **Floors.** The two generators give the same floor for a seed, so a script and the terminal play on the same one. They always finish, and a floor defeats the previous floor's trick and leaves time to explore at its usual pace. Only a win leads down, to the seed's next floor at its usual pace.
- **Plans and paces.** The two planners find the same plans, and find one when they should, as after a wrong brick. `--pace` and `@` set the pace that they name, and `new` accepts the paces that it should.
- **The screen and its words.** Each key makes its move, and the screen, a hint's words, a turn's line and an explanation's blame are right, after playing on too.
- **Looking back.** A good record is never forgotten, the right turn is shown and played on from, and `g` finds the latest one with a hint.
- **Scripts.** They're read and printed correctly, and `replay` names the move that was refused. What `script` prints leads to the saved position by `new --script`, and by `replay` to the ending that waiting gives.
- **Saving.** The file is written when it should be and the game resumes from it, a damaged one is refused, and the game remembers the right run as saved. A failure is shown as "Not saved", and one `q` doesn't leave unless the run is saved.
- **Crashes.** The program doesn't panic. If it did in handling a key or drawing the screen, that would only undo the key, and anywhere else it would end the program.

## Speed
`python3 bench/load.py PROGRAM` times these loads. The figures are from four cores with AVX-512, on a shared machine whose times vary by a third. `solve` and `replay` use every core, or as many as `STET_CORES` says.

| Load | Time | Peak memory |
|-|-|-|
| Solving 10,000 seeds on all seven floors | 0.13 s | 5 MB |
| Replaying those 70,000 scripts | 0.16 s | 5 MB |
| The same with `--turns`, which prints 4.7 million lines (timed by hand) | 2.7 s | 19 MB |
| Explaining 70,000 attempts on 700 floors | 0.04 s | 8 MB |
| 50,000 turns on floor 7, typed all at once | 0.04 s | 3 MB |
| The same, with a frame for each turn | 1.4 s of CPU | 3 MB |

## The code
| Files in src/ | What they have |
|-|-|
| rules | The model of the rules, which only claims use |
| heap, marker, barrier, game | The rules of one floor |
| planner, floors | Finding wins, and generating floors that have one |
| grid, search, board, board_marker, tables | The fast form of the rules |
| board_planner, dice, mazes, board_floors | The fast planner, and a generator that draws sixteen mazes at once |
| run, save, saver | The seven floors in turn, the save file, and when a game may write it |
| story, lessons | Explanations, briefings and hints |
| app, map, view | What each key does, and what the screen shows |
| screen, painter, scene, play | Drawing on the terminal, reading its keys, and undoing one that panics |
| script, attempt | The notation, and turning a run into a script and back |
| lines, batch, main | `solve`, `replay` and the command line |
| proofs/ | Lemmas, and how a fast board stands for a position of the model |
| commands/ | Tests of the whole program on a simulated machine |

`stet prove` proves the claims, and `stet test --scripts` runs the tests. Those in test/ run the built program, and plain_rules.stet there compares it with the plain forms on 1,400 floors.
