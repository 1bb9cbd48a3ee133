# Reviews

## 2027-01-07, at 42b765f
**No bug found.** The gaps that could hurt a player are below, for the owner to decide.

### What I tried
- Seeds 0 to 1,999 on every floor at every pace. All 250,089 wins that were found replay as `hidden`. Following the hints won each one, even resting with `z` whenever a hint said to wait.
- 150,197 games with random slips, at every pace. `replay --explain` agreed with the plain rules word for word, and each run came back from its save. The longest explanation fits 80 by 24, and the slowest `g` while looking back took 8 ms.
- About 500 sittings of random keys, some on tiny terminals. None panicked, and each came back through `script` and `new --script`. None of 40,850 keys was lost among resizes and saves.
- A save cut short at every byte, changed at every byte, doubled, empty, behind a link, in a missing folder, and shared by two games. Ctrl-C and four signals.
- Odd paces and options, the largest seed, CR LF, bytes that aren't UTF-8, a line of 100 million moves, and `replay` piped into itself.

### Gaps for the owner to decide
I saw each of these, worst first. README.md or NOTES.md allows the first six.

1. **A removed save can bring back an older run.** Save `1 1@2 s e`, open it in two games, wait three turns in one, let it save, and remove the file. If the idle game notices first, it writes its own run. `q` then exits with 0 in both, with no "Not saved", and the three turns are gone.
2. **`new` replaces the saved run without asking.** With `1 6 e e` saved, run `new --script "1 1 s e"` just to look at a script, and press Ctrl-C at once. The floor 6 run is gone.
3. **`new` refuses some paces that can be beaten, even a slow one.**
   - `new --seed 1255 --floor 5 --pace 4` exits with 2, though the usual pace is 10, and 3 and 5 are taken. `replay` says that `1255 5@4 e s e e e e s e s e e s e e e s s e e e n e n t c1e f1n .... n n f1w s p` is `hidden on turn 169`. It was the only slow pace refused in 2,000 seeds.
   - `new --script "488 3@10 n n e n e e s e e e e s e e c1s c2e f2s < n f1n n s f2n"` exits with 2 and "found no way to win", though `replay` says that those very moves win. I found wins for 20 refused faster paces just by trying each seed's solutions from other paces.
4. **Much of the ticket's range of paces is refused,** which is the open question in NOTES.md. Floor 1 refused 56% of seeds at pace 10, and every seed from 18 up. `new --pace 20` exits with 2.
5. **At a chosen pace, the guide can give up on a floor that can be won.** After `new --seed 1699 --floor 5 --pace 3`, the first 108 hints are "Go home to the entrance (<)", to a player who's already there. Press `.` in place of the first, which leaves the same position, and `g` says "I can't find a way to win from here". The rest of the plan still wins. Of the 250,089 plans, 100 begin by going home three times or more.
6. **Two games that save together both report success, and one's play is lost.** That happened in all 75 tries with both `q`s sent at once, 12 of 15 at 1 ms apart, and none from 3 ms. A `kill -9` loses the last second's moves too.
7. **A fast pace leaves no time to explore.** NOTES.md promises twice the walk to the treasure's door and six turns more, and doesn't say that's only at the usual pace. `new --seed 12 --pace 9` is taken, with a walk of 10 turns and a marker that gets there on turn 13.
8. **`replay --turns` takes a lot of memory at slow paces.** 10,000 lines such as `0 7@1` took 3.8 s and 307 MB, and 200,000 took 20 s and 1.3 GB. The 19 MB in README.md is for the usual paces.

## 2027-01-07, a second review, at 9b7ed21
**No bug found.** I looked where the review above didn't. Its eight gaps are still open, and there are five more below.

### What I tried
- The fast generator against the plain one on 1.5 million floors, with seeds of all sizes, in batches of mixed depths. Their doors, hazards and solutions were the same.
- 23,918 games played by their keys, half guided and half wild, with much digging and playing on: 5 million screens at 80 by 24, and none was cut short. Hints won from all 378,059 sampled positions that had one, resting for each wait. The two planners agreed, and each game came back from its save.
- The build from `stet release`, also without AVX-512, and on 1 and 64 cores. It gave the same solutions and explanations, and resumed the three older saves.
- A real terminal, tmux. After random keys and resizes, all 420 screens matched a full redraw, colours included. Ctrl-Z with `bg`, `fg` and `kill` lost nothing, nor did a terminal that stopped taking output.
- Function keys, mouse and terminal reports, slow and huge pastes, odd values of `TERM`, and input or output that isn't a terminal.
- `--save` with odd, long and non-UTF-8 names, a dangling link and a FIFO. `replay` from FIFOs, into a full disk, and fed half a line at a time.
- The time to find a win at each pace. The longest refusal by `new --pace` took 3.3 s.

### Gaps for the owner to decide
I saw each of these, worst first.

1. **An explanation leaves out the player's mistake, unless it was at the treasure's own door.** Its words are true, so I didn't count it as a bug, but it is one if rule 6 in NOTES.md means the player's mistake.
   - `1 1 s e s e e c1e xe` cuts off E4, the room before the treasure, and is `swept`. Adding `< f1w` wins. Adding `f1n` instead loses, because that new door of D4 is where the marker has yet to look.
   - The player is told only that "the marker read the east door of E4, which still led to the treasure". That's what they're told for making no move at all, and that door is just the same in the win. D4 is never named.
   - It isn't a rare way to play: moving the door before the treasure's won floor 1 on 245 of 301 seeds.
2. **The guide gives up on floors that can be won, at the usual pace too,** and then suggests `R`. README.md allows it.
   - After `new --script "288 3 ............."`, `g` says "I can't find a way to win from here". Press `.` once, and it has a hint.
   - After `6 4 s e s e e n e n n e e e e s e s c1e c2s f2e e <` it says the same, though `n f2n n e f2n d1s` wins. I tried one stray walk, wait, cut or trace at each step of 300 solutions of floor 4. In 381 of the 1,978 positions with no hint, one more move brought one back.
3. **One key drops an attempt, and `b` can't bring it back.** `R` and Alt-R restart without asking, even on a floor that's just been won. After a loss, `b`, Enter and Enter do too: the first Enter returns, and the second retries.
4. **An assist that ends the floor isn't mentioned.** At `11 2` after 35 waits, the panel says "spotted in 4 if you wait". Going north, into an assist, loses at once, and the message only names a door of G3.
5. **A paste whose end never arrives locks the keyboard.** After `ESC [200~` alone, `q` did nothing, nor did Ctrl-C 16 s later. It takes a faulty terminal or link.
