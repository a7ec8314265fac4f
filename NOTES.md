# Notes

## Open questions
None.

## Rules that must always hold
1. Along every ribbon, crossings alternate strictly between over and under.
2. No ribbon has a loose end.
3. Ribbon fills all that I painted, and never enters the space that I cut out.
4. The loop count is exact, and each loop has its own color until the terminal runs out.
5. Taking a suggested joining move always lowers the count by exactly one.
6. What's saved is the knot that I see, and it opens again as I left it.
7. Work that's been saved or rescued is replaced only by a save from a sitting that has seen it.
8. With symmetry on, a design with no odd set still has none after any Space, brush stroke, `w` or `d`, and no design has one after `c`.
9. One undo takes back all that one key changed, and nothing else.
10. `w` and `d` lose none of my squares or walls.
11. A save never erases a drawing or guide that doesn't match the plan beside it.
12. A change that I've seen on the screen outlives a signal or a closed terminal, if the folder can be written.
13. Undoing or redoing a `w` or `d` that I pressed with symmetry off leaves a centered middle centered.

## Other rules
- A wall can stand only between two painted squares, and goes when either is cut out. The edge of the paint turns the ribbon as a wall does.
- Patches of paint that share no side can't be joined by any wall. The title then asks for a bridge.
- Two loops may meet only at a wall that's already there, so a joining move may take a wall away.
- At a crossing, either wall would join the loops. Enter places the one that lies along the side of the squares.
- After a change, the longest loops keep colors that they had. Colors aren't saved, and the guide numbers the loops in reading order.
- Colors repeat only while there are more loops than the terminal has colors for: 12 with 16 colors, 186 with 256, and 512,000 with full color. Without color, gaps still show over and under.
- All that one key changes is one step to undo, and a key that changes nothing adds none. Undo and redo restore the whole step, whatever the symmetry is by then. Choosing a symmetry isn't a step.
- On leaving off, the symmetry's middle is that of the smallest rectangle around the paint, and it stays there until symmetry is off again, even if all the paint is cut out. Only `w` and `d` move it, and undoing or redoing them. With nothing painted, `t` leaves it off and says why.
- A place on a mirror line has fewer twins, or none. Upright walls stay upright and level ones level. Over and under aren't mirrored.
- Space makes the cursor's twins the same as the cursor, whatever they held. A brush acts on a square's twins even if that square needed no change. A twin that can't hold a wall is skipped, and counts as having none. Where no wall can stand, Space does nothing, to twins either.
- `c` makes each set take after its first place in reading order: squares first, then walls wherever they can stand. With symmetry off, it changes nothing and says why.
- Enter changes the cursor's place alone. The cursor then goes to the first twin, in reading order, that has a `<>` and differs from that place, if there is one.
- `w` repeats the column of the cursor's square, with its paint and the walls between its own squares, just right of it. No wall stands between the two, and all that was further right moves over, with the walls on the old column's right side. `d` does the same for a row, downward. A cursor between squares belongs to the one below it or on its right, as for a brush.
- If the cursor's column has no paint, `w` changes nothing and says why, even if a twin's has some. So does `d` for a row. Otherwise each other column or row that holds a twin of that square is repeated too, painted or not, and the middle moves half a square right or down for each one added.
- After `w` or `d`, the cursor is at the same place on the old square. A brush stays down, and paints or cuts nothing.
- Undoing or redoing `w` or `d` moves the middle half a square for each column or row, in whichever symmetry is on by then, even if it was off when the key was pressed. That counts as part of what the key changed. The cursor keeps its place in the pattern, and goes from a copy that's taken away to the old square.
- A design opens with the cursor on its first `<>`. One with paint but no `<>` opens with it in the middle of its first painted square in reading order, scrolled just enough to show all of that square.
- Zoomed out, walls, hints and the marks of twins and odd sets aren't drawn, but every key still works. The title always names the symmetry, and counts the odd sets while it's on.
- The symmetry and its middle are kept with the plan, rescues included, and changing them is an unsaved change. A plan that names none opens with symmetry off, and while it's off no file mentions it.
- The guide lists each odd set by those of its places that are on its grid, painted or not.
- The program takes no words, and leaves their space blank.
- `q` asks before it drops unsaved changes. After Ctrl-C, a signal or a closed terminal, they're written to knot-unsaved.txt, or if that's taken to knot-unsaved-2.txt, and so on. Each start mentions those files until they're renamed or removed.
- A signal or a closed terminal starts the rescue at once, even if the program is busy or the terminal takes no output. Keys that are waiting are dropped, and so is one that's half done. The rescue is the design after some whole key, with at least all that the screen had shown. Ctrl-C is a key, and waits its turn.
- SIGTERM, SIGINT and SIGQUIT stop the program with a rescue even if it was started with them ignored.
- A knot can be saved with any number of loops. The plan is written first and each file is replaced whole, so after a failed save the drawing or the guide may be older than the plan. Each start says so if either is missing or doesn't match the plan, whatever the cause. Once a save of changes has failed, the knot counts as unsaved until a save succeeds, even if they're undone.
- Before a save replaces the drawing or the guide, it copies that file exactly, unless it's just what would be written for the plan that the save found, or for the knot being saved. A missing or unreadable plan matches nothing. The copies are numbered like rescues and never replaced. If the file can't be read or copied, it stays as it is, and the save fails and says why. The plan has been replaced by then.
- A save's message names each copy that it made, even if it then failed. After `q` and `y`, they're named once the screen has gone. No start mentions a copy of a drawing or guide.
- A start that finds a drawing or a guide but no plan says that the plan is missing, and opens a new design.
- Sittings that share a folder take turns to save, and wait up to 10 seconds. The last save opens next time. If it finds a plan that its sitting didn't last open or save, it first copies that to knot-replaced.txt, numbered and mentioned like a rescue. The next save after a failed one does that for any plan that differs.
- A plan with a wrong heading, a misplaced mark or a symmetry that can't be read is refused, with the place of the mistake and exit code 1, and is left as it is. So is one whose middle lies outside its rows and columns: a saved plan is widened with empty squares to hold its middle.
- A plan has no closing line, so one that a bad copy has cut short can open as a smaller knot.
