# Notes

## Open questions
None.

## Rules that must always hold
1. Rooms never overlap, and never poke out of the boot or sit on a stair.
2. Every family in the boot can get outside without going through anyone's home.
3. A room that breaks neither of those is never refused, and a refused move changes nothing.
4. A climb is the shortest open route as the boot stands now.
5. Every home has some daylight.
6. I can't build more stairs than I was given.
7. The score lists all eleven households, and judges each by the boot as it ends up, not as it was when they moved in.
8. A family lives in one room at most.
9. What the screen shows is true of the boot as it would be after building what's held, or as it stands if that's refused. The title's score and stairs count only what has been built.
10. The picture marks an exit with its arrow exactly when no room covers it. A held room counts only if it's allowed, so the toe's arrow shows through a refused room, and through a held stair.
11. Pressing q and then staying leaves everything as it was: the boot, what I'm holding and where, the page that I'm on, and all that I can undo.

## Other rules
- No room is refused for the daylight that it takes. A light of 1 is a share, and a lost wish costs its points.
- A climb counts level steps, as well as those up and down.
- A family that doesn't fit is sent away by the player, and scores nothing.
- A room needs nothing under it. It can be turned, but not mirrored.
- Each family is offered one room of three squares, one of four and one of five. Its wishes are the same in every game, and the game's number decides the order of arrival and the shapes.
- The Aglets, Cobbles, Darners, Hoopers, Inkles and Tassels want light. The Darners, Fleeces, Gussets, Inkles and Muslins want quiet. The Bobbins, Gussets, Hoopers, Tassels and Welts want a short climb.
- The Bobbins, Cobbles and Hoopers are loud.
- A room may cover a lace or an exit, which is then no use to anyone, including its own family.
- A family can stand on top of a lace or a stair, or on its own roof. Nobody jumps, drops, or leaves by an eyelet.
- A stair can go on any free square that has no lace, even in midair. It blocks no light, and only undo takes it back. An eyelet or the toe hole still works behind it, and still shows.
- What's held can be moved outside the boot, where it's drawn over the newcomers' card.
- f only finds places for rooms, so it puts down a held stair.
- Squares that meet only at a corner pass no light or noise.
- The game ends as soon as the eleventh family is housed or sent away. Spare stairs score nothing.
- Undo goes back as far as the first family, even from the final score.
- The next game has the next number, and n starts it without asking. Nothing is saved.
- q asks first if the game isn't over and has a move to undo, even on the help page. Otherwise it quits at once. The question takes the place of the keys on the bottom line, and the rest of the screen stays.
- At the question, y ends the program with status 0, and Ctrl-C or a signal ends it as at any other time. Any other key only takes the question away, even a capital Y or Ctrl-Z. Pasted text is no answer, and nor is a key that the terminal library doesn't know, such as the keypad's 5 with Num Lock off.
- While the terminal is too small, the game waits, and so does a question that was showing. q then quits at once.
