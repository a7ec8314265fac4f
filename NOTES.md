# Notes

## Open questions
- SPEC.md doesn't say what a guide for inking holds. Here it's a text sheet: a lettered grid with the dots, walls and crossings to pencil in, and then each loop's route, crossing by crossing.
- Two loops may meet only at a wall that's already there, where no new wall could join them. So a suggested move may also be to take a wall away.
- The brother letters the words himself, so the program leaves the space blank and takes no text. Words that he types into knot-drawing.txt are lost at the next save.
- SPEC.md gives each loop its own color, but a terminal of 16 colors has only 12 to give, so a 13th loop repeats one without a warning. The count and the hints stay exact. Should such loops be told apart some other way?
- A plan that was cut short by something else, such as a bad copy, can open as a smaller knot. The only sign is that the drawing and the guide don't match. A closing line would catch it, but older and handwritten plans have none. Is it worth changing the format?

## Rules that must always hold
1. Along every ribbon, crossings alternate strictly between over and under.
2. No ribbon has a loose end.
3. Ribbon fills all that I painted, and never enters the space that I cut out.
4. The loop count is exact, and each loop has its own color.
5. Taking a suggested joining move always lowers the count by one.
6. What's saved is the knot that I see, and it opens again as I left it.
7. Work that's been saved or rescued is replaced only by a save from a sitting that has seen it.

## Other rules
- A wall can stand only between two painted squares, and goes when either is cut out. The edge of the paint turns the ribbon as a wall does.
- Patches of paint that share no side can't be joined by any wall. The title then asks for a bridge.
- At a crossing, either wall would join the loops. Enter places the one that lies along the side of the squares.
- After a change, the longest loops keep colors that they had. Colors aren't saved, and the guide numbers the loops in reading order.
- Colors repeat only while there are more loops than the terminal has colors for: 12 with 16 colors, 186 with 256, and 512,000 with full color. Without color, gaps still show over and under.
- Each square that a brush changes is one step to undo.
- Zoomed out, walls and hints aren't drawn, but every key still works.
- `q` asks before it drops unsaved changes. After Ctrl-C, a signal or a closed terminal, they're written to knot-unsaved.txt, or if that's taken to knot-unsaved-2.txt, and so on. Each start mentions those files until they're renamed or removed.
- A knot can be saved with any number of loops. The plan is written first and each file is replaced whole, so after a failed save the drawing or the guide may be older than the plan. Each start says so if either is missing or doesn't match the plan, whatever the cause. Once a save of changes has failed, the knot counts as unsaved until a save succeeds, even if they're undone.
- Sittings that share a folder take turns to save, and wait up to 10 seconds. The last save opens next time. If it finds a plan that its sitting didn't last open or save, it first copies that to knot-replaced.txt, numbered and mentioned like a rescue. The next save after a failed one does that for any plan that differs.
- A plan with a wrong heading or a misplaced mark is refused, with the place of the mistake and exit code 1, and is left as it is.
