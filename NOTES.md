# Notes

## Open questions
None.

## Rules that must always hold
1. Along every ribbon, crossings alternate strictly between over and under.
2. No ribbon has a loose end.
3. Ribbon fills all that I painted, and never enters the space that I cut out.
4. The loop count is exact, and each loop has its own color until the terminal runs out.
5. Taking a suggested joining move always lowers the count by exactly one.
6. What's saved is the knot that I see, and it opens again as I left it.
7. Work that's been saved or rescued is replaced only by a save from a sitting that has seen it. A save never erases a drawing or guide that doesn't match the plan beside it.
8. With symmetry on, a design with no odd set still has none after any Space, brush stroke, `w` or `d`, and no design has one after `c`.
9. One undo takes back all that one key changed, and nothing else. For `w` or `d` that includes moving the middle, in whichever symmetry is on by then, so undoing or redoing one that I pressed with symmetry off leaves a centered middle centered.
10. `w` and `d` lose none of my squares or walls.
11. A change that I've seen on the screen outlives a signal or a closed terminal, if the folder can be written.

## Other rules
These are the ones that neither SPEC.md nor README.md gives.

### Walls, joins and colors
- The edge of the paint turns the ribbon as a wall does. Where no wall can stand, Space does nothing, to twins either.
- No wall can join patches of paint that share no side, so the title then asks for a bridge.
- At a crossing, Enter places the wall that lies along the side of the squares. Where two loops meet at a wall, it takes that away.
- After a change, the longest loops keep colors that they had. Colors aren't saved, and the guide numbers the loops in reading order.
- A terminal with 256 colors has enough for 186 loops, and one with full color for 512,000. Without color, gaps still show over and under.
- Zoomed out, walls, hints and marks aren't drawn, but every key still works.
- A design opens with the cursor on its first `<>`. With none, it's in the middle of the first painted square, and until the first key the screen scrolls just enough to show all of that square.

### Symmetry
- The title always names the symmetry. With nothing painted, `t` leaves it off and says why. With symmetry off, `c` changes nothing and says why.
- The middle of the paint is that of the smallest rectangle around it. The symmetry keeps its middle even if all the paint is cut out.
- A place on a mirror line has fewer twins, or none. Upright walls stay upright and level ones level. Over and under aren't mirrored.
- Space makes the cursor's twins the same as the cursor, whatever they held, and a brush acts on a square's twins even if that square needed no change. `c` copies squares first, and then walls. A twin that can't hold a wall is skipped, and counts as having none.
- If several twins differ and have a `<>` after Enter, the cursor goes to the first in reading order.
- Undo and redo restore a whole step, whatever the symmetry is by then.
- Changing the symmetry or its middle is an unsaved change, and a rescue keeps both. A plan that names none opens with symmetry off, and while it's off no file mentions it.
- The guide lists each odd set by those of its places that are on its grid, painted or not.

### `w` and `d`
- A cursor between squares belongs to the one below it or on its right, for these keys and for a brush.
- The copy goes just right of its column, or below its row, and the walls on that side move over with the rest. A brush that's down paints or cuts nothing.
- If the cursor's column or row has no paint, the key says why it changes nothing, even if a twin's has some. Otherwise a twin's is repeated, painted or not.
- The cursor stays on the old square. Through undo and redo it keeps its place in the pattern, and goes from a copy that's taken away to the old square.

### Opening
- A plan with a wrong heading, a misplaced mark or a symmetry that can't be read is refused, with the place of the mistake and exit code 1, and is left as it is. So is one whose middle lies outside its rows and columns: a saved plan is widened with empty squares to hold its middle.
- A plan has no closing line, so one that a bad copy has cut short can open as a smaller knot.
- Each start says if the drawing or the guide is missing or doesn't match the plan. If it finds either of them but no plan, it says so and opens a new design.
- Each start mentions every rescued or replaced plan until it's renamed or removed, but no copy of a drawing or guide.

### Saving and rescuing
- A knot can be saved with any number of loops. Sittings that share a folder take turns to save, and wait up to 10 seconds. The last save opens next time.
- The plan is written first, so after a failed save the drawing or the guide may be older than the plan. Once a save of changes has failed, the knot counts as unsaved until a save succeeds, even if they're undone.
- A save copies a plan that differs both from the new one and from the one that its sitting last opened or saved, and after a failed save of changes any that differs from the new one. It copies a drawing or guide unless that's just what would be written for the knot being saved, or for the plan that it found. A missing or unreadable plan matches nothing. A file that can't be read or copied stays as it is, and the save fails and says why. The message names each copy, even if the save then failed, and after `q` and `y` they're named once the screen has gone.
- A signal or a closed terminal starts the rescue at once, and SIGTERM, SIGINT and SIGQUIT do so even if the program was started with them ignored. Keys that are waiting or half done are dropped, so the rescue is the design after some whole key. Ctrl-C is a key, so it waits its turn, and its rescue has no time limit.
