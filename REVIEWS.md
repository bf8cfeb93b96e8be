# Reviews
The owner has since decided all seven questions below, and NOTES.md has the rules as they stand.

## 2027-01-07, at 53b5531
**No bug found.** Four things below are for the owner to decide.

### What I tried
All of it was in the built program, on a terminal, beside a throwaway model of the rules.
- Games 1 to 100, played with about 118,000 random keys, which built, picked, moved homes, took stairs down, pressed t and f, and undid. The score, the counts, the list, the verdict, the forecast's points and the exits' arrows agreed with the model on all 42,000 screens that I read.
- t twice and u twice after 72 openings that were chosen because t lengthens a climb, or leaves a stair that's then spare.
- The full boot for 190 points, sending everyone away, games 0 and 4294967295 and n after the latter, bad game numbers, and no terminal.
- Resizing from 1 by 1 to 500 by 200, pasted text, odd keys, answers to q, Ctrl-C and signals.
- 4,000 moves, all undone. The result is right. Keys slow down as the moves pile up, to about 14 ms each over that run, which no real game would notice.

### For the owner to decide
Each starts game 1, and closes the help with Enter. A space among the keys is the Space key. The first three come from the open questions in NOTES.md.

1. **t can cost points, without warning.** `sllkkkk 3rhk` and Space give the Hoopers a climb of 4 over the top of a stair, for a score of 20. t takes that stair down, so their climb is 5 and the score is 15. Picking the same stair with m warns "-5. The Hoopers would lose their short climb." t follows the ticket's definition of spare, and u mends it, but the ticket's aim was stairs that serve nobody. Should a stair that a shortest way out walks on top of stay?
2. **t can leave a spare stair standing.** After `slllkkk lk jj lk 3rl` and Space there's Stairs 2. t gives Stairs 3, and a second t gives Stairs 4, because the first one changed the Hoopers' way out. And after `sllkkkk 1hhk` and Space, t does nothing and doesn't say why: the Hoopers would be shut in without the top of the one stair. A yes to the question above would settle both.
3. **The ticket's second case doesn't read as written.** After `xxxx sllj hk`, Space and t, the Muslins' noise should read 1. It reads 2✗, and a stair is still drawn on their roof, so t can seem to have failed. That's the forecast for the stair that's still held there (rule 9 in NOTES.md). Score 16 and Stairs 5 are right, and the noise reads 1 after s. Should the forecast wait for the next key?
4. **One key can still lose a game for good.** Press Space, shrink the terminal to 79 columns, and press q: it quits without asking, and the message there doesn't say that the game will be lost. On the final sheet, n starts the next game, and u can't bring the finished one back. An earlier ticket asked for both.

## 2027-01-07, a second review, at e9eb90a
**No bug found.** Three small things below are for the owner to decide, and the four above are still open.

### What I tried
The first review checked the rules and the numbers, so this one checked the picture, the wording and the terminal, in the built program.
- Games 1000 to 1199, with 140,000 random keys other than t, beside a new throwaway model. Every screen agreed with it on the paths, light dots and footprints, each home's door, windows, name and face, the card, the order of picking, each forecast and refusal word for word, and the final sheet. "Fits nowhere" was true each time that f said it.
- The cases of the last three tickets, of which two are now only in git's history. All give what they say, apart from point 3 above.
- Five games started without a number. Each dealt the same when started by the number shown, and so did the game after n.
- Ctrl-Z with a home picked, and then fg, bg or a resize. The game comes back as it was. Starting in the background, a kill while suspended, closing the terminal, and piped input or output leave no process behind, and no broken terminal.
- True color, 256 colors, 16 and none. No writing is lost against its background, and squares with enough light can be told from the rest.
- Both encodings of an arrow key, one that arrives in two pieces, the keypad's Enter, CR LF, stray terminal reports and bad UTF-8. Pieces 80 ms apart read as Escape, which drops a pick and changes nothing that's built.
- f, m and t in a boot with ten homes, which take under 10 ms each.

### For the owner to decide
None of these costs points or loses anything. The keys are written as above.

1. **A refused move can ask for a path that seems to be there.** `rlkkkkk mkkh` holds the Hoopers' home with a ▁▁ path right beside its wall, and says "A side wall needs a path, a lace or a stair beside it." The refusal is right, since that path is on their old roof, which the move would take away. But the picture shows the boot as it stands, as the ticket asked, so the advice looks false. Should the line mention the old roof?
2. **A held stair hides an eyelet.** `skkllllll` holds a stair over one, with no sign of it. After Space and m, the same stair shows the eyelet's (), and NOTES.md says that an eyelet "still shows" behind a stair. The toe's arrow does show through a held stair. Should an eyelet too?
3. **Without color, the help's advice on light can't be followed.** With NO_COLOR=1, it still says to "build next to a golden square". The · on an empty square means the same, but neither the help nor README.md says so. Should they?
