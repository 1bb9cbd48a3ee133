# Notes

## Open questions
- The brief doesn't say what a loss costs. Here the floor can be tried again, and the run counts the losses.
- The brief doesn't say whether keys, or the room that the player stands in, keep treasure alive. Here they don't: the fresh traversal starts at the entrance alone.

## Rules that must always hold
1. I win a floor exactly when marking has ended, doors lead from the entrance to the treasure, and the marker missed it.
2. Every floor that I'm given can be won, and comes with moves that were played to a win.
3. The first floor has no barrier, and each later one watches all that the last did and more. A complete barrier can't be beaten, so no floor has one.
4. My saved game resumes exactly, down to the door that the marker reads next. A damaged save is refused and left alone.
5. A move that's refused costs me nothing.
6. A hint never leads me to a loss, and what I'm told gave me away is what did.
