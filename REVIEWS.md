# Reviews

## 2027-01-08, at 416959a

Two bugs, and both lose unsaved changes when the program is stopped by a signal. No wrong knot, count, hint or guide was found.

### What was tried
All of it was in the built program, on a pseudo-terminal.

- 1,000 random sittings of up to 70 keys, with `t`, `c`, `w`, `d`, undo and redo among them, on screens from 20 by 3 to 133 by 50. The saved squares, walls, middle, loop count and odd sets matched a separate model. The guide's routes closed and alternated, and each plan opened again unchanged.
- Plans that were empty, cut short, mistyped or reached through a link, or had CR LF or a byte-order mark. A folder that was locked or removed, a save that failed halfway, and six sittings that saved at once.
- Ctrl-C, signals and a closed terminal, while idle, busy, waiting to save, or suspended by Ctrl-Z. Keys typed into dialogs, and pasted text.
- A panel of 400 by 400, 22,500 separate loops, two squares 1,000 apart each way, and 8,000 steps of history. None took over 10 seconds.

### Bugs
In both, the right answer is a knot-unsaved.txt with the changes. NOTES.md says that after "a signal or a closed terminal, they're written to knot-unsaved.txt".

1. **SIGTERM loses unsaved changes if the terminal has stalled,** as it would if a remote connection froze before the machine shut down.
   - Input: start a new design at 80 by 24 with TERM=xterm-256color, and press Space. Stop reading the program's output, but leave the terminal open. Press `z` ten times, half a second apart, and send SIGTERM. Two Enters in place of the `z`s did it too.
   - What it did: it wrote nothing, even once the output was read again, and said "stopped: the grace period after a signal ran out". That happened on every try. If the output is read throughout, or the stalled terminal is closed instead, the changes are kept.
2. **Closing the terminal, or SIGTERM, loses unsaved changes if a large design is behind with its keys.** That's just when it looks hung, and a user would close the window.
   - Input: open the plan that `python3 -c 'print("Knotwork plan\n" + ("# " * 400 + "\n\n") * 400)'` prints. Press Space, and wait for the wall. Press `x`, hold `l` for two seconds (60 keys), and close the terminal or send SIGTERM.
   - What it did: it ended 5 seconds later and wrote nothing, so the wall from before was lost too. That happened in 5 tries of 5. Ctrl-C in its place kept the changes, after 28 seconds.
   - Smaller panels need a longer hold, and it depends on the machine's speed. Holding `w` for 5 to 8 seconds on 200 by 200 lost the changes in some tries, and so did 15 seconds on 100 by 100.

### For the owner to decide
README.md or NOTES.md allows each of these, but they could cost you work.

1. **Should a save keep a drawing and a guide that don't match the plan?** Now it replaces them, and keeps no copy.
   - Save the first border as one strand, and cut its plan to six lines, as a bad copy might. It opens as 9 by 3, and says "The saved drawing or guide doesn't match this knot. s saves them again." Doing so replaces the only whole record of the knot.
   - A guest's name that's typed into knot-drawing.txt gets the same advice, and is erased.
   - If the plan is missing, the first border opens with no warning, and `s` replaces the old drawing and guide.
2. **Should the advice on rescued work warn you?** The screen says "To open other work, rename knot-unsaved.txt to knot-plan.txt and restart." That replaces the saved plan, which may be newer. Only README.md says so.
3. **Should the middle follow an undone `w`?** This is the open question in NOTES.md. On a new design, `w`, `t`, `u` gives the first border back with 6 odd sets, though it looks symmetric, and `c` then makes it 10 wide. Four more `t`s in place of `c` put the middle right.
