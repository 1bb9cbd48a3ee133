# Notes

## Rules that must always hold
1. I win a floor exactly when marking has ended, doors lead from the entrance to the treasure, and the marker missed it.
2. Every floor that I'm given can be won, and comes with moves that were played to a win. So `new` refuses a pace that can't be beaten, though `replay` plays any.
3. The first floor has no barrier, and each later one watches all that the last did and more. A complete barrier can't be beaten, so no floor has one.
4. My saved game resumes exactly, down to the door that the marker reads next. A damaged save is refused and left alone.
5. A move that's refused costs me nothing.
6. A hint never leads me to a loss, and what I'm told gave me away is what did.
7. A seed gives me the same floors, and my moves end the same way, on the terminal and in a script.
8. No game replaces a run that another has saved since, unless the two save at the same instant.
9. One `q` never loses my play.
10. Playing on from a turn gives exactly the floor that I had then. Dropped moves leave no trace in the marker, the verdict or the blame.
11. What `script` prints leads to exactly my saved position by `new --script`, and by `replay` to the ending that waiting would give.
12. Looking back changes nothing in my run, apart from `g`'s count, until I play on.
13. A doorway that I'm told I put there is one that I changed, and the mark came through it afterwards.
14. An idle game that has seen a newer run never brings back its own.
15. Following the hints, by any key that they offer, wins.

## Other rules
- Only the entrance keeps treasure alive. Keys, the stencil and the room that the player stands in don't.
- A loss costs only a counted retry.
- A floor ends as soon as the treasure is shaded, since a mark is never taken back.
- A barrier shades a reference's target whatever the colour of the room that's changed.
- Every move is available from the first floor, and a later floor's trick gets past the earlier barriers too. But it may not suit their layouts. The swap needs one door to the treasure, and a marker that pauses in that door's room.
- Keys aren't used up, and choosing one takes no turn. Hints and the forecast take none either.
- Returning to the entrance is always possible, so one-way doors never trap the player for good.
- Of the doorways that the mark came through, an explanation names the one nearest the treasure that the player had put there. That means that a move on this attempt changed what it held before the marker read it, even if it was changed back. A fit, stamp or swap that leaves a doorway as it was doesn't count for it, though the barrier still sees it. An old save may keep its old blame.
- Doors and hazards are shown within two cells of anywhere that the player has been. Colours and the treasure's place are always shown.
- If it's left alone, the marker takes at least twice as many turns to find the treasure as the solution takes to walk up to its door, and six more.
- The planner knows the seven tricks. Only if none works does it try them after fitting a key in an empty doorway of the player's room, taking the keys in order, and the sides from north. So a passage may come back on another side, and there may still be no hint in a position that can be won.
- At the entrance, `.` and `<` keep to a plan alike, and the record has the one that I pressed. The hint there is to wait. A hint to wait only offers `z` if resting wins too. A plan that an older version dropped isn't brought back on resuming, but looking back has it on the earlier turns.
- A chosen pace, from 1 to 30, changes only how fast the marker reads. It lasts until I go down. Choosing the floor's usual pace is the same as choosing none.
- `new --pace` and `new --script` exit with 2 if no win is found from the floor's start at that pace, whatever the script's moves are, since a restart needs the guide's own win. If `replay` would end the script as `hidden`, the refusal says that its moves win. The search tries the planner at each step of the floor's usual solution, and then after each turn spent at the entrance. So it may miss a win, and very rarely that's at a slow pace.
- `new --pace` without `--seed` tries up to 1,000 random seeds, and takes the first on which it finds a win. If there's none, it exits with 2.
- A retry keeps the same floor and the explored map. Retries and `g` hints are counted, and `i` is free.
- A retry draws the floor from the seed again. If that isn't the size of the saved one, as after a change to the generator, the explored map starts afresh. If no win is found at my pace any more, the floor has its usual one.
- The record has one move for each turn of this attempt, so a rest is its waits. Restarting or going down empties it.
- A save has no record until the next attempt if its moves don't lead from the seed's floor to exactly its position. A save from before there were records counts as having no moves. With no record, `b` says so, and `script` says so and exits with 2.
- Looking back stops at turn 0 and the present. Returning brings back the message that was there. What's saved is always the present.
- While looking back, `g` searches the whole attempt, whichever turn is shown, and each press counts a hint. It may choose the present, but never a turn on which the floor is over, even in a win.
- On an earlier turn the guide has the floor's own solution if I'd kept to it, and otherwise plans afresh. So its hint may not be the one that it gave then, and rarely it has none.
- Which key is in hand isn't recorded. Looking back and playing on leave it as it is, and `new --script` starts with key 1, as a resumed run does.
- `new --script` allows blank lines and comments around its one script, as `replay` does. A malformed move is refused even if it comes after the floor's end.
- The run is saved once a second while it changes, on Ctrl-Z and on any orderly exit, so a kill can lose the last second's moves.
- A game only replaces the run that it last read or saved, or for `new`, the one that it found. If the file has another, a game with unsaved play says "Not saved", and one with none says nothing. A new run is unsaved play, even before its first move.
- Runs are told apart by what's in them. If another game has saved just the run that I'm playing, it counts as my own save.
- A game that has seen another's run in the file, and has no unsaved play, doesn't write a removed file, even on `q`. It says nothing and exits as usual. That lasts until I play on in it, even if its own run is put back meanwhile. A counted hint or retry is play too.
- Any other game writes a removed file again, if it's the first to notice. A file that's damaged or replaced by something else is left alone: the screen says "Not saved" until it's moved away.
- A `q` that can't save stays in the game and says why. If the very next key is `q`, it tries once more and leaves, with 0 if that saved and otherwise 2. Any other key acts as usual, and a later `q` asks again. A paste or a resize isn't a key. Ctrl-C, signals and a closed terminal try once, and leave.
- `new` replaces a saved run without asking, but never a file that isn't one.
- A FIFO given as the save, or a terminal that takes no output, may hold the game up. Nothing is saved meanwhile. The run is saved if that terminal is closed, but SIGTERM has to wait for it.
- A title that's too long shortens the floor's name first. At 80 columns the floor's number, the seed and counts of up to four digits are always whole.
- Keys that arrive together are all handled before the screen is drawn again.
- A key that hits a bug is undone, and the game says so and goes on. If the game can't be drawn at all, it can still be saved and quit.
- A saved plan that no longer wins is forgotten, and the next hint is planned afresh.
- `replay` answers the lines that have arrived without waiting for more. Its problems keep their places among its results if both go to one file, pipe or terminal.
- `replay` goes on if its problems can't be written. So after `2>&1 | head`, it's the next result that ends it.
