# Notes

## Rules that must always hold
1. I win a floor exactly when marking has ended, doors lead from the entrance to the treasure, and the marker missed it.
2. Every floor that I'm given can be won, and comes with moves that were played to a win.
3. The first floor has no barrier, and each later one watches all that the last did and more. A complete barrier can't be beaten, so no floor has one.
4. A move that's refused costs me nothing.
5. The game never misleads me. Following the hints, by any key that they offer, wins. What I'm told gave me away is what did, so a doorway that I'm told I put there is one that I changed, and the mark came through it afterwards.
6. The terminal and scripts agree: a seed gives the same floors in both, and my moves end the same way. What `script` prints leads to exactly my saved position by `new --script`, and by `replay` to the ending that waiting would give.
7. Looking back changes nothing in my run, apart from `g`'s count, until I play on. That gives exactly the floor that I had on that turn, and dropped moves leave no trace in the marker, the verdict or the blame.
8. One `q` never loses my play, and my saved game resumes exactly, down to the door that the marker reads next. A damaged save is refused and left alone.
9. An older run never takes a newer one's place. No game replaces a run that another has saved since, unless the two save at the same instant, and an idle game that has seen a newer run never brings back its own.

## Other rules

### A floor
- Only the entrance keeps treasure alive. Keys, the stencil and the room that the player stands in don't.
- A floor ends as soon as the treasure is shaded, since a mark is never taken back.
- A barrier shades a reference's target whatever the colour of the room that's changed.
- Every move is available from the first floor, and a later floor's trick gets past the earlier barriers too. But it may not suit their layouts. The swap needs one door to the treasure, and a marker that pauses in that door's room.
- Keys aren't used up. Choosing one takes no turn, and nor do hints and the forecast.
- Returning to the entrance is always possible, so one-way doors never trap the player for good.
- Doors and hazards are shown within two cells of anywhere that the player has been. Colours and the treasure's place are always shown.
- At a floor's usual pace, a marker that's left alone takes at least twice as many turns to find the treasure as the solution takes to walk up to its door, and six more.
- An explanation counts a doorway as the player's if a move on this attempt changed what it held before the marker read it, even if it was changed back. A fit, stamp or swap that leaves a doorway as it was doesn't count, though the barrier still sees it.

### Hints
- The planner knows the seven tricks. Only if none works does it try them after fitting a key in an empty doorway of the player's room, taking the keys in order, and the sides from north. So a passage may come back on another side.
- `g` hints are counted, and `i` is free.

### Paces
- Choosing a floor's usual pace is the same as choosing none.
- The search for a win at a chosen pace tries the planner at each step of the floor's usual solution, and then after each turn spent at the entrance. It may miss a win, and very rarely that's at a slow pace.
- `new --pace` without `--seed` tries up to 1,000 random seeds, and takes the first on which it finds a win. If there's none, it exits with 2.

### Retries and looking back
- A loss costs only a counted retry, which keeps the explored map.
- A retry draws the floor from the seed again. If that isn't the size of the saved one, as after a change to the generator, the map starts afresh. If no win is found at the chosen pace any more, the floor has its usual one.
- The record has the move that was made on each turn of this attempt, so a rest is its waits, and `<` at the entrance stays `<`. Restarting or going down empties it.
- A save has no record until the next attempt if its moves don't lead from the seed's floor to exactly its position. A save from before there were records counts as having no moves. With no record, `b` says so, and `script` says so and exits with 2.
- Looking back stops at turn 0 and the present. Returning brings back the message that was there.
- While looking back, `g` searches the whole attempt, whichever turn is shown, and each press counts a hint. It may choose the present, but never a turn on which the floor is over, even in a win.
- On an earlier turn the guide has the floor's own solution if the player had kept to it, and otherwise plans afresh. So its hint may not be the one that it gave then, and rarely it has none.
- Which key is in hand isn't recorded. Looking back and playing on leave it as it is, and `new --script` starts with key 1, as a resumed run does.

### Saving
- The run is saved once a second while it changes, on Ctrl-Z and on any orderly exit, so a kill can lose the last second's moves. What's saved is always the present, even while looking back.
- A game only replaces the run that it last read or saved, or for `new`, the one that it found, which it replaces without asking. Runs are told apart by what's in them, so if another game saves just the run that's being played, that counts as this game's own save.
- A game is idle if it has no unsaved play. A new run is play even before its first move, and so is a counted hint or retry. An idle game that has seen another's run says nothing, writes nothing and exits as usual. That lasts until it's played in, even if its own run is put back meanwhile.
- A file that's damaged or isn't a run is left alone, even by `new`. A game that's under way says "Not saved" until the file is moved away.
- After a `q` that couldn't save, a `q` as the very next key tries once more and leaves, with 0 if that saved and otherwise 2. Any other key acts as usual, and a later `q` asks again. A paste or a resize isn't a key. Ctrl-C, signals and a closed terminal try once, and leave.
- A FIFO given as the save, or a terminal that takes no output, may hold the game up. Nothing is saved meanwhile. The run is saved if that terminal is closed, but SIGTERM has to wait for it.

### The screen
- A title that's too long shortens the floor's name first. At 80 columns the floor's number, the seed and counts of up to four digits are always whole.
- Keys that arrive together are all handled before the screen is drawn again.
- When a key is undone for hitting a bug, the game says so and goes on. If the game can't be drawn at all, it can still be saved and quit.

### Scripts
- `new --script` allows blank lines and comments around its one script, as `replay` does. A malformed move is refused even if it comes after the floor's end.
- `replay` answers the lines that have arrived without waiting for more. Its problems keep their places among its results if both go to one file, pipe or terminal.
- `replay` goes on if its problems can't be written. So after `2>&1 | head`, it's the next result that ends it.
