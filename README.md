# Hide From the Collector

A terminal roguelike about incremental garbage collection. Rooms are heap objects, one-way doors are references, and after each of your turns a tri-colour marker reads a few more doors. Rewire the floor so that, when marking ends, doors lead from the entrance to the treasure and the marker has missed it.

```
    A    B    C    D    E    F    G       ( ) white   { } grey   [ ] black
 1 :::  [ ]─→ ░         █    █            █ ▒ ░ the same, unexplored
     *   ↕              ↑                 @ you   $ treasure   ::: rock
 2 [@]←→[ ]  ( )  :::  ( )─→ █    █       * a door to a distant room
    ↕         ↕         ↕    ↑
 3 [ ]←→[ ]  ( )  ( )  ( )←─( )   █       The door from E4 to the treasure is
    ↕    ↕    ↕    ↕    ↕         ↑       bricked up, and the black entrance
 4 [ ]  { }─→{ }←→( )←→( )←─($)  ( )      has a new one. The marker will never
    ↕    ↓    ↕         ↓         ↓       look there again.
 5 { }←→( )─→( )  :::  ( )←→( )─→ █
```

## Playing
Build it with `stet release -o out/collector`. It wants a UTF-8 terminal of 80 by 24 or more.

    out/collector                          # resumes the saved run, or starts one
    out/collector new --seed 1 --floor 3   # starts a run, in place of the saved one
    out/collector new --script "1 1 s e"   # the same, with those moves played
    out/collector new --floor 7 --pace 5   # the same, with a slower marker
    out/collector script                   # prints the saved attempt as a script

The run is saved in `collector.save`, or in the file that `--save` names. If another game has saved there since, yours leaves the file alone, and says "Not saved" if you play on. Two games that save at the same instant may still race, and then the later one wins. If the file is removed, a game writes it again, unless it has seen another's run there and you haven't played in it since it last saved. A game looks once a second, and not while it's suspended. One that never saw the newer run can't know of it, and may bring back its older one. If `q` can't save, it stays and says why, and another `q` leaves without saving.

`--pace N`, from 1 to 30, has the marker read N doorways a turn until you go down. A hall is still read one doorway a turn. You're never given a floor that can't be won, so `new` exits with 2 if it finds no win at that pace. Without `--seed`, it looks for a seed that has one. That's rare above pace 15 on floors 1 to 3, and above 20 on floor 4.

`?` lists the keys, `i` gives away the floor's loophole, and `g` shows the next move of a plan that wins from where you stand. At a chosen pace, the plan may begin with waiting at the entrance, where `.` and `<` are alike. Only rest (`z`) if the hint offers it.

If you're spotted, you're told how the mark came to the treasure. Of the doors that you had put in its way, the one nearest the treasure is named.

`b` looks back over the attempt, during play or after it. Left and right step one turn back and forward, and up and down step ten. `g` goes to the latest turn from which the guide can win, and counts a hint. Enter plays on from the turn shown, which drops the later moves and counts a retry. Esc and `b` return for free, as Enter does at the present turn.

A turn's line, such as `turn 24 d1n: dug L6; barrier M7; marker F1`, gives the move and the rooms that were first marked on that turn: by digging, the barrier, a safepoint or the marker.

| Floor | Rooms, roughly | Usual pace | The barrier begins to watch | New hazard |
|-|-|-|-|-|
| 1 | 30 | 3 | nothing | |
| 2 | 45 | 4 | a key fitted in an empty doorway | `%` assists give the marker three more turns |
| 3 | 75 | 5 | a door that's bricked up | `#` sealed rooms can't be changed |
| 4 | 120 | 7 | the new target of an overwritten door | `!` safepoints shade what you carry |
| 5 | 180 | 10 | the door of a newly dug room | `H` halls are read one doorway a turn |
| 6 | 225 | 11 | the old target of an overwritten door | |
| 7 | 300 | 19 | stamps, which copy a whole room | |

## Scripts
A script is a line with a seed, a floor and moves. `solve` prints winning ones, and `replay` plays them from a file or standard input.

    $ out/collector solve 1 --floor 1
    1 1 s e s e e e c1e xe < f1n
    $ echo '1 1 s e s e e e c1e xe f1s' | out/collector replay --explain
    1 1 spotted on turn 23: On turn 23 the marker read the south door of E4, and found the treasure. You had put that door where it had yet to look.
    $ out/collector solve 0 --count 1000 | out/collector replay | grep -c hidden
    7000

| Move | Meaning | Move | Meaning |
|-|-|-|-|
| `n` `e` `s` `w` | go through a door | `xe` | brick up the east door |
| `<` | return to the entrance | `d1e` | dig east, with a door to key 1's room |
| `.` | wait | `t` | trace this room onto the stencil |
| `c1e` | cut key 1 from the east door | `p` | stamp the stencil on this room |
| `f1e` | fit key 1 on the east side | `rnw` | swap the north and west doorways |

When its moves run out, a script waits for the floor to end, as `hidden`, `spotted` or `swept` (unmarked, but unreachable). Moves after the end aren't played, and `#` starts a comment. `replay` exits with 1 if a line is malformed or has a move that's refused, and any command exits with 2 for a bad option or file. If `replay` can't write its output, it exits with 101.

A pace goes straight after the floor, as in `1 1@5 s e`, and holds for that line alone. Results and `script` repeat it, unless it's the floor's usual one. `replay` plays any pace from 1 to 30, even one that can't be beaten.

`replay --turns` prints each turn's line before a script's result. `new --script` doesn't wait when the moves run out, and exits with 2 if the script is malformed or has a move that's refused, or if the guide finds no win of its own at the script's pace. If your moves win all the same, it says so, and `replay --turns` shows them.

`solve` and `replay` use every core, or as many as `STET_CORES` says.

## Speed
`python3 bench/load.py PROGRAM` times this load. These are from four cores with AVX-512, on a shared machine whose times vary by a third.

| Load | Time | Peak memory |
|-|-|-|
| Solving 10,000 seeds on all seven floors | 0.13 s | 5 MB |
| Replaying those 70,000 scripts | 0.16 s | 5 MB |
| The same with `--turns`, which prints 4.7 million lines (timed by hand) | 2.7 s | 19 MB |
| Explaining 70,000 attempts on 700 floors | 0.04 s | 8 MB |
| 50,000 turns on floor 7, typed all at once | 0.04 s | 3 MB |
| The same, with a frame for each turn | 1.4 s of CPU | 3 MB |

## What's proved
The rules, the planner that finds wins, and the floor generator each have a plain form and a fast one. The terminal plays by the plain rules, on floors from the plain generator. `solve`, `replay` and the hints use the fast forms, as does the forecast, which is the side panel's "spotted in 22 if you wait". The lines that `--turns` adds come from the plain forms.

Both forms of the rules are proved to follow a short model, src/rules.stet. None of the proofs rules out a crash or a hang, or covers what's shown on the screen.

**The rules, in both forms**
- From the same position, the two forms refuse the same moves for the same reasons, and end on the same turn with the same verdict.
- The verdict is `spotted` exactly when the treasure is marked. Otherwise it comes when marking has ended, and is `hidden` if some walk through doors leads to the treasure from the entrance, and `swept` if none does.
- The barrier watches nothing on floor 1, and strictly more at each later level. A generated floor has its own depth's barrier.
- Before the marker takes its turn, a move marks just the rooms that the table above says its floor's barrier watches, those carried into a safepoint, and one that it digs. This leaves out entering an assist.
- No moves on any floor hide the treasure from the complete barrier, which is one level past floor 7's.
- A refused move changes nothing but the message: not the floor, the next hint, the map or the counts.

**Solutions, hints and the forecast**
- Every floor from either generator comes with moves that win it. That's checked on every call: the planners play their moves, and drop any that lose. What's proved is that this check follows the rules, and can't be skipped.
- A hint is the first move of a plan that wins. It's never refused and never loses, and if you follow it there's another, until the floor is won. At the entrance it's never to go home, and `<` follows a hint to wait as `.` does. After any other move there may be no hint, even if you can still win.
- The forecast's verdict and number of turns are what waiting would give, even when it's kept from an earlier key.
- If `new` accepts your pace, you get the seed's own floor at that pace, and it can be won. That win is checked on every call too. `new` may still refuse a pace that could be beaten. When it refuses a script's pace, it says that the moves win exactly if they do.
- A retry starts the floor that the plain generator gives for the run's seed, floor number and chosen pace.

**The record and looking back**

The record is this attempt's moves, which `b` and `script` use. A position is the doors, marks, marker, keys and stencil, and where you stand.
- If a run has a record, it has one move for each turn, and those moves lead from the floor's start to your position.
- Playing on from a turn gives the position and the record that you had then, keeps the map and counts one retry. That a later loss is explained in the same words is only tested.
- Neither `b` nor any key while looking back changes the run, apart from `g`'s count of hints and Enter on an earlier turn.
- `script` writes no file.

**Saves**
- A saved game resumes exactly. The proved part is that the save format gives back the very run that was put in it, marker and all. Writing the file, and starting the game from it, are only tested.
- Before each save, the game reads the file. It only writes if the file is missing, or holds the run that this game remembers as saved. Another game could still save between the read and the write, and then one game's play is lost.
- Each try at saving writes your run, finds it already there, or fails. The one exception is a game with no new play that finds another game's run there, or has found one before. That a failure is shown to you, as "Not saved", is only tested.
- Once a game with no new play has seen another's run, its tries at saving write nothing, even if the file has been removed, until you play on in it.

**Checked as it runs**
- A floor from the fast generator has no door into rock or off the floor. The program would panic if one did.
- A hint only offers `z` if a rest, tried on a copy of the run, keeps to the plan.
- The hints' plan is played through when it's read from a save, and forgotten if it doesn't win.
- A record is played through when it's read from a save, and forgotten if it doesn't lead to exactly the saved game.

**Only tested**
- That the fast generator gives the plain one's floor for a seed, whatever other seeds it's given. So it's tested, and not proved, that a script and the terminal play on the same floor. test/plain_rules.stet compares the built program on 1,400 floors.
- That the generators always finish, and that a floor's barrier defeats the previous floor's trick.
- That a floor leaves time to explore at its usual pace. At a faster one it may leave none.
- That the two planners find the same plans, and when they find one at all. That includes the hint to fit a key after a wrong brick.
- What the explanations blame, and the number of the move that `replay` says was refused.
- Reading and printing scripts, which move each key makes, the words of a hint, and the screen.
- That a good record is never forgotten, which turn looking back shows and Enter plays on from, that `g` finds the latest one with a hint, and what a turn's line says.
- That what `script` prints leads to the saved position by `new --script`, and by `replay` to the ending that waiting gives.
- That only a win leads down, and to the next floor of the same seed, at its usual pace.
- That `--pace` and a script's `@` set the pace that they name, and which paces `new` accepts.
- That a damaged save is refused, how often the game saves, and that it remembers the right run as saved: the one that it found or last wrote.
- That one `q` doesn't leave unless the run is saved.
- That the program never panics. On the terminal, a panic in handling a key or drawing the screen only undoes that key. One anywhere else ends the program.

## The code
| Files in src/ | What they have |
|-|-|
| rules | The model of the rules, which only claims use |
| heap, marker, barrier, game | The rules of one floor |
| planner, floors | Finding wins, and generating floors that have one |
| grid, search, board, forecast, tables | The fast form of the rules |
| board_planner, dice, mazes, board_floors | The fast planner, and a generator that draws sixteen mazes at once |
| run, save | The seven floors in turn, and the save file |
| story, lessons | Explanations, briefings and hints |
| app, map, view | What each key does, and what the screen shows |
| screen, painter, scene, play | Drawing on the terminal, reading its keys, and undoing one that panics |
| script, lines, batch, main | Scripts, and the command line |
| proofs/ | Lemmas, and how a fast board stands for a position of the model |
