// The explanations that `replay --explain` gives.
import server/scenarios { CommandResult }
import ./machine { explained, printed, with_machine }

test "the player isn't blamed for a doorway that no move changed" with scenarios {
  with_machine(() => {
    for moves in ["t p", "c1e f1e", "t xw p", "c1e f1s res"] {
      expect explained("1 1 s e s e e e {moves}") == CommandResult {
        stdout: "1 1 spotted on turn 22: On turn 22 the marker read the east door of E4, which "
          + "still led to the treasure.\n",
      }
    }

    expect explained("1 5 n e n n n e e n e n e n n e e e e n e e e t p") == CommandResult {
      stdout: "1 5 spotted on turn 60: On turn 60 the marker read the south door of M3, which "
        + "still led to the treasure.\n",
    }
  })
}

test "the player is blamed for a doorway that was changed, even back again" with scenarios {
  with_machine(() => {
    (moves, side) = each(("c1e xe f1e", "east"), ("res res", "east"), ("c1e f1n t p", "north"))
    expect explained("1 1 s e s e e e {moves}") == CommandResult {
      stdout: "1 1 spotted on turn 22: On turn 22 the marker read the {side} door of E4, and found "
        + "the treasure. You had put that door where it had yet to look.\n",
    }
  })
}

test "an explanation names the player's door that the mark came through" with scenarios {
  games = """
    1 1 s e s e e c1e xe f1n
    1 1
    1 1 s e s e e c1e xe < f1w
    1 1 s e s e e c1e xe
    1 1@2 s e s e e c1e xe f1n
    """
  expected = """
    1 1 spotted on turn 21: The marker followed the north door of D4, which you had put there. On turn 21 the marker read the east door of E4, which still led to the treasure.
    1 1 spotted on turn 22: On turn 22 the marker read the east door of E4, which still led to the treasure.
    1 1 hidden on turn 22: Marking ended on turn 22 with F4 still white, yet doors lead there from the entrance. The collector has lost a live object.
    1 1 swept on turn 22: The marker missed F4, but no doors lead there from the entrance, so it really was garbage. A key doesn't keep it alive: only a door in a reachable room does.
    1 1@2 spotted on turn 31: The marker followed the north door of D4, which you had put there. On turn 31 the marker read the east door of E4, which still led to the treasure.
    """
  with_machine(() => expect explained(games) == printed(expected))
}

test "it names the nearest such door, and none that was changed behind the marker" with scenarios {
  games = """
    3 2 rns s rsn
    1 1 . xs
    2 1 rne n xe
    1 1 s n s e res e e e e rse n rsn
    """
  expected = """
    3 2 spotted on turn 35: The marker followed the south door of A5, which you had put there. On turn 35 the marker read the east door of G2, which still led to the treasure.
    1 1 spotted on turn 22: On turn 22 the marker read the east door of E4, which still led to the treasure.
    2 1 spotted on turn 25: The marker followed the north door of A3, which you had put there. On turn 25 the marker read the east door of E2, which still led to the treasure.
    1 1 spotted on turn 23: On turn 23 the marker read the south door of E4, and found the treasure. You had put that door where it had yet to look.
    """
  with_machine(() => expect explained(games) == printed(expected))
}

test "after a barrier, the player's door takes the place of the marker going on" with scenarios {
  games = """
    3 3 e e s e e e rsw xe
    1 3 e xs
    1 3 e e t e n e c1s e s e s e e res e c1n c2e f2n f1s t .
    1 3 e e e n e e s e c3s s e f3w e s e c1n c2e f2n n f1s
    """
  expected = """
    3 3 spotted on turn 40: On turn 8 you bricked up a door to G4 in F4. The barrier watches that, and shaded G4 grey. The marker followed the west door of F4, which you had put there. On turn 40 the marker read the south door of I3, which still led to the treasure.
    1 3 spotted on turn 49: On turn 2 you bricked up a door to B4 in B3. The barrier watches that, and shaded B4 grey. The marker went on from there. On turn 49 the marker read the north door of J5, which still led to the treasure.
    1 3 spotted on turn 37: On turn 19 you filled an empty doorway with a key to I4 in I5. The barrier watches that, and shaded I4 grey. The marker followed the north door of I5, which you had put there. On turn 37 the marker read the north door of J5, which still led to the treasure.
    1 3 spotted on turn 47: On turn 12 you filled an empty doorway with a key to G4 in H4. The barrier watches that, and shaded G4 grey. The marker went on from there. On turn 47 the marker read the south door of K5, and found the treasure. You had put that door where it had yet to look.
    """
  with_machine(() => expect explained(games) == printed(expected))
}

test "an explanation says what the barrier or a safepoint saw" with scenarios {
  games = """
    5 4 e n e e s e e e n e e e n c1e f1s
    5 5 e n e n e n e e n n e e e n e n e s s e e e c1e d1s
    2 6 s e s e e n e e e n e e e n e e e e n n e e e c3e f3s
    2 7 s e s e e e e e s e e e e s e e e e e e e n e e n e n t p
    1 4 n n e e e s e e e e s e e s e e n c1e s
    """
  expected = """
    5 4 spotted on turn 15: On turn 15 you overwrote a door with a key to the treasure in J5. The barrier watches that, and shaded the treasure grey.
    5 5 spotted on turn 24: On turn 24 you dug a room with a door to the treasure in N5. The barrier watches that, and shaded the treasure grey.
    2 6 spotted on turn 25: On turn 25 you overwrote a door that led to the treasure in Q8. The barrier watches that, and shaded the treasure grey.
    2 7 spotted on turn 29: On turn 29 you used a stamp to add or remove a door to the treasure in U12. The barrier watches that, and shaded the treasure grey.
    1 4 spotted on turn 19: On turn 19 you carried a reference to the treasure into the safepoint at L6, which shaded the treasure grey.
    """
  with_machine(() => expect explained(games) == printed(expected))
}

test "an explanation counts turns at the script's pace" with scenarios {
  games = """
    1 1@2
    1 1
    1 1@5
    """
  expected = """
    1 1@2 spotted on turn 33: On turn 33 the marker read the east door of E4, which still led to the treasure.
    1 1 spotted on turn 22: On turn 22 the marker read the east door of E4, which still led to the treasure.
    1 1@5 spotted on turn 14: On turn 14 the marker read the east door of E4, which still led to the treasure.
    """
  with_machine(() => expect explained(games) == printed(expected))
}
