# Notes

## Open questions
There are none.

## Rules that must always hold
1. Rooms never overlap, and never poke out of the boot or sit on a stair.
2. Every family in the boot can get outside without going through anyone's home.
3. A room that breaks neither of those is never refused, and a refused move changes nothing.
4. A climb is the shortest open route as the boot stands now.
5. Every home has some daylight.
6. The stairs that are standing and those in my supply always make six.
7. The score lists all eleven households, and judges each by the boot as it ends up, not as it was when they moved in.
8. A family lives in one room at most.
9. What the screen shows is true of the boot as it would be after building what's held, moving the picked home or taking down the picked stair, or as it stands if that's refused. The score, stairs and removals at the top count only what has been done.
10. The picture marks an exit with its arrow exactly when no room covers it. A held room counts only if it's allowed, so the toe's arrow shows through a refused room, and through a held stair.
11. Pressing q and then staying leaves everything as it was: the boot, what I'm holding and where, what I've picked, the page that I'm on, and all that I can undo.
12. A removal changes one family's room, to one of its own three shapes. Taking down a picked stair removes just that one. Neither changes anything else that's built, who is housed, or whose turn it is.
13. No game holds more than three removals.
14. Taking a picked stair down is refused exactly when someone would be left with no way out.
15. However I come back from picking, I hold what I held before, where it was and turned as it was.
16. t takes down exactly the stairs that aren't in use. One is in use when any of a housed family's shortest ways out passes through its square, or through the square right above if that has no lace or stair of its own.
17. t changes no room, and neither who is housed, whose turn it is, my removals, nor what I'm holding.
18. After a t that took something down, one u puts back every stair that it took. A t that takes nothing down changes nothing, and adds no step to undo.
19. t never changes anyone's climb, and never lowers the score.
20. A second t, straight after the first, changes nothing.

## Other rules
- No room is refused for the daylight that it takes. A light of 1 is a share, and a lost wish costs its points.
- A climb counts level steps, as well as those up and down.
- A family that doesn't fit is sent away by the player, and scores nothing.
- A room needs nothing under it. It can be turned, but not mirrored.
- Each family is offered one room of three squares, one of four and one of five. Its wishes are the same in every game, and the game's number decides the order of arrival and the shapes.
- The Aglets, Cobbles, Darners, Hoopers, Inkles and Tassels want light. The Darners, Fleeces, Gussets, Inkles and Muslins want quiet. The Bobbins, Gussets, Hoopers, Tassels and Welts want a short climb.
- The Bobbins, Cobbles and Hoopers are loud.
- A room may cover a lace or an exit, which is then no use to anyone, including its own family.
- A family can stand on top of a lace or a stair, or on its own roof. Nobody jumps, drops, or leaves by an eyelet.
- A stair can go on any free square that has no lace, even in midair. It blocks no light. An eyelet or the toe hole still works behind it, and still shows, even while the stair is picked, or is held and fits. A held stair that's refused hides an eyelet.
- What's held can be moved outside the boot, where it's drawn over the newcomers' card.
- f only finds places for rooms, so it puts down a held stair.
- A picked home's other two shapes are turned as they were first offered.
- On just the squares that it already has, a picked home's line reads "The Hoopers live here now." f stops there as at any allowed place, so a home's own shape never fits nowhere.
- A refusal names the first to arrive of those who'd be shut in. A family that's being moved comes after its neighbors, as a newcomer does.
- A picked home that would have nowhere to step out is told "That path is on their old roof" just when a ▁▁ is drawn there, right beside a side wall that I'm holding. An old roof with an eyelet on it, or one that leads nowhere, has no ▁▁, so the line still asks for a path, a lace or a stair.
- While a stair is picked, the card and the list's > stay with the newcomers, and no shape is marked. A stair that can't come down is red.
- Just after t, the list goes on forecasting a stair that I'm holding, even over a square that t cleared.
- A t that takes something down clears "fits nowhere", as any other change does.
- While something is picked, the key line shows only keys that work, so it leaves out Enter when that's refused. The newcomers' key line always shows m and x.
- "Fits nowhere" suggests m to newcomers when there's something to pick, and never a key that does nothing. It's still showing if I pick something and come back without a change.
- A forecast that would run off the screen ends in "(1 more.)" in place of "(And 1 more.)".
- Squares that meet only at a corner pass no light or noise.
- The game ends as soon as the eleventh family is housed or sent away. Spare stairs and removals score nothing.
- Undo goes back as far as the first family, even from the final score.
- The next game has the next number, and n starts it without asking. u doesn't bring the finished one back, and nothing is saved.
- q asks first if the game isn't over and has a move to undo, even on the help page. Otherwise it quits at once. The question takes the place of the keys on the bottom line, and the rest of the screen stays.
- At the question, y ends the program with status 0, and Ctrl-C or a signal ends it as at any other time. Any other key only takes the question away, even a capital Y or Ctrl-Z. Pasted text is no answer, and nor is a key that the terminal library doesn't know, such as the keypad's 5 with Num Lock off.
- While the terminal is too small, the game waits, and so does a question that was showing. q then quits at once. The message says that it would "lose this game" just when q would ask at full size, or has already asked.
