# Notes

## Rules that must always hold
1. Rooms never overlap, and never poke out of the boot or sit on a stair. A family lives in one room at most.
2. Every family in the boot can get outside without going through anyone's home.
3. Building a room, moving a home or taking down a picked stair is refused exactly when it would break one of those two rules. A refused move changes nothing.
4. A climb is the shortest open route as the boot stands now.
5. Every home has some daylight. A light of 1 is a share, so no room is refused for the daylight that it takes.
6. The stairs that are standing and those in my supply always make six.
7. The score lists all eleven households, and judges each by the boot as it ends up, not as it was when they moved in.
8. What the screen shows is true of the boot as it would be after building what's held, moving the picked home or taking down the picked stair, or as it stands if that's refused. The score, stairs and removals at the top count only what has been done.
9. The picture marks an exit with its arrow exactly when no room covers it. A held room counts only if it's allowed, so the toe's arrow shows through a refused room, and through a held stair.
10. A removal changes one family's room, to one of its own three shapes, and no game holds more than three. Taking down a picked stair removes just that one. Neither changes anything else that's built, who is housed, or whose turn it is.
11. However I come back from picking, I hold what I held before, where it was and turned as it was.
12. t takes down exactly the stairs that aren't in use. One is in use when any of a housed family's shortest ways out passes through its square, or through the square right above if that has no lace or stair of its own. t changes no room or climb, and neither who is housed, whose turn it is, my removals nor what I'm holding, and it never lowers the score. One u puts back every stair that it took. If it takes nothing, as a second t straight after the first never does, it changes nothing and adds no step to undo.
13. Pressing q and then staying leaves everything as it was: the boot, what I'm holding and where, what I've picked, the page that I'm on, and all that I can undo.

## Other rules
### The families
- In every game, the Aglets, Cobbles, Darners, Hoopers, Inkles and Tassels want light. The Darners, Fleeces, Gussets, Inkles and Muslins want quiet. The Bobbins, Gussets, Hoopers, Tassels and Welts want a short climb.
- The Bobbins, Cobbles and Hoopers are loud.

### The boot
- A room needs nothing under it. It can be turned, but not mirrored.
- A room may cover a lace or an exit, which is then no use to anyone, including its own family.
- A family can stand on top of a lace or a stair, or on its own roof. Nobody jumps, drops, or leaves by an eyelet.
- A stair may stand in midair, and blocks no light. An eyelet or the toe hole still works behind it.
- Squares that meet only at a corner pass no light or noise.

### Holding and picking
- What's held can be moved outside the boot, where it's drawn over the newcomers' card.
- f goes through the boot in reading order, and turns the room after each time through. It only finds places for rooms, so it puts down a held stair.
- An eyelet or the toe hole shows through a stair that's built, picked, or held and fits. A held stair that's refused hides an eyelet.
- A picked home's other two shapes are turned as they were first offered.
- On just the squares that it already has, a picked home's line reads "The Hoopers live here now." f stops there as at any allowed place, so a home's own shape never fits nowhere.
- While a stair is picked, the card and the list's > stay with the newcomers, and no shape is marked. A stair that can't come down is red.
- While something is picked, the key line shows only keys that work, so it leaves out Enter when that's refused.

### The line under the boot
- A room that covers several things is told of the first, in reading order. With no stairs left, a held stair is told that, wherever it is.
- A refusal names the first to arrive of those who'd be shut in. A family that's being moved comes after its neighbors, as a newcomer does.
- A picked home that would have nowhere to step out is told "That path is on their old roof" just when a ▁▁ is drawn there, right beside a side wall that I'm holding. An old roof with an eyelet on it, or one that leads nowhere, has no ▁▁.
- "Fits nowhere" suggests m to newcomers when there's something to pick, and never a key that does nothing. It goes with any change, including a t that takes something down, but is still showing if I pick something and come back without one.
- A forecast that would run off the screen ends in "(1 more.)" in place of "(And 1 more.)".

### Ending and leaving
- Undo goes back as far as the first family, even from the final score.
- The next game has the next number, or 0 after 4294967295, and n starts it without asking. u doesn't bring the finished one back, and nothing is saved.
- q asks first if the game isn't over and has a move to undo, even on the help page. The question takes the place of the keys on the bottom line.
- At the question, y ends the program with status 0, and Ctrl-C or a signal still interrupts it. Any other key only takes the question away, even a capital Y or Ctrl-Z. Pasted text is no answer, and nor is a key that the terminal library doesn't know, such as the keypad's 5 with Num Lock off.
- While the terminal is too small, the game waits, and so does a question that was showing. The message says that q would "lose this game" just when q would ask at full size, or has already asked.
