# Reviews

## 2027-01-08, at 416959a

Two bugs, and both lose unsaved changes when the program is stopped by a signal. No wrong knot, count, hint or guide was found.

### What was tried
All of it was in the built program, on a pseudo-terminal.

- 1,000 random sittings of up to 70 keys, with `t`, `c`, `w`, `d`, undo and redo among them, on screens from 20 by 3 to 133 by 50. The saved squares, walls, middle, loop count and odd sets matched a separate model. The guide's routes closed and alternated, and each plan opened again unchanged.
- Plans that were empty, cut short, mistyped or reached through a link, or had CR LF or a byte-order mark. A folder that was locked or removed, a save that failed halfway, and six sittings that saved at once.
- Ctrl-C, signals and a closed terminal, while idle, busy, waiting to save, or suspended by Ctrl-Z. Keys typed into dialogs, and pasted text.
- A panel of 400 by 400, 22,500 separate loops, two squares 1,000 apart each way, and 8,000 steps of history. None took over 10 seconds.

### Bugs
In both, the right answer is a knot-unsaved.txt with the changes. NOTES.md says that after "a signal or a closed terminal, they're written to knot-unsaved.txt".

1. **SIGTERM loses unsaved changes if the terminal has stalled,** as it would if a remote connection froze before the machine shut down.
   - Input: start a new design at 80 by 24 with TERM=xterm-256color, and press Space. Stop reading the program's output, but leave the terminal open. Press `z` ten times, half a second apart, and send SIGTERM. Two Enters in place of the `z`s did it too.
   - What it did: it wrote nothing, even once the output was read again, and said "stopped: the grace period after a signal ran out". That happened on every try. If the output is read throughout, or the stalled terminal is closed instead, the changes are kept.
2. **Closing the terminal, or SIGTERM, loses unsaved changes if a large design is behind with its keys.** That's just when it looks hung, and a user would close the window.
   - Input: open the plan that `python3 -c 'print("Knotwork plan\n" + ("# " * 400 + "\n\n") * 400)'` prints. Press Space, and wait for the wall. Press `x`, hold `l` for two seconds (60 keys), and close the terminal or send SIGTERM.
   - What it did: it ended 5 seconds later and wrote nothing, so the wall from before was lost too. That happened in 5 tries of 5. Ctrl-C in its place kept the changes, after 28 seconds.
   - Smaller panels need a longer hold, and it depends on the machine's speed. Holding `w` for 5 to 8 seconds on 200 by 200 lost the changes in some tries, and so did 15 seconds on 100 by 100.

### For the owner to decide
README.md or NOTES.md allows each of these, but they could cost you work.

1. **Should a save keep a drawing and a guide that don't match the plan?** Now it replaces them, and keeps no copy.
   - Save the first border as one strand, and cut its plan to six lines, as a bad copy might. It opens as 9 by 3, and says "The saved drawing or guide doesn't match this knot. s saves them again." Doing so replaces the only whole record of the knot.
   - A guest's name that's typed into knot-drawing.txt gets the same advice, and is erased.
   - If the plan is missing, the first border opens with no warning, and `s` replaces the old drawing and guide.
2. **Should the advice on rescued work warn you?** The screen says "To open other work, rename knot-unsaved.txt to knot-plan.txt and restart." That replaces the saved plan, which may be newer. Only README.md says so.
3. **Should the middle follow an undone `w`?** This is the open question in NOTES.md. On a new design, `w`, `t`, `u` gives the first border back with 6 odd sets, though it looks symmetric, and `c` then makes it 10 wide. Four more `t`s in place of `c` put the middle right.

## 2027-01-08, at 1afd857

A second review of the same code, in the places that the first left out. No new bug was found. The two above haven't been mended, and weren't tried again.

### What was tried
All of it was in the built program, on a pseudo-terminal whose screen was read back.

- Colors and hints, in 120 random sittings with up to 128 loops, on terminals of 16 colors, 256 and full color. Against a separate tracing of the saved plan, each loop had one color, none was shared while there were enough, and `<>` stood just where two loops meet. The saved drawing had one unbroken stroke for each crossing, and for each loop that has none.
- Resizing among random keys, from 1 by 1 to 600 by 200, and the help and the question on quitting in small windows. Nothing panicked, and the screen always came back with the cursor in view, though at 600 by 200 it fell over a second behind.
- A closed terminal with bash or dash in between, leaving the shell while the program was suspended, and two signals within 3 ms. The changes were rescued every time. SIGUSR1, SIGALRM and SIGXCPU end it with no rescue, but no user would stop it so.
- Folders with odd names, one reached through a link, and one renamed while in use. A file in the folder's place, a folder or a link in a file's place, 30 rescues at once, and input or output that isn't a terminal. Each worked, or said why not.
- 18,000 steps of history, strips of 5,000 by 2 each way, and joining 100 by 100 into one strand. None was slow.

### For the owner to decide
README.md and NOTES.md rule out none of these.

1. **Should Ctrl-C stay in the program if the changes can't be rescued?** Now it quits, and they're lost.
   - Make `knot` a link to a folder that isn't there, as if to a drive that's unplugged. The program opens a new design, with no warning.
   - Press Space and Ctrl-C. It says "your unsaved changes couldn't be kept", but only once it has ended. A save that fails leaves you in the program, to try again.
2. **Should typing a guest's name be able to cost you work?** The program takes no words, but the screen doesn't say so, and the letters act as keys.
   - On a new design, press Enter five times and type `Jacqueline`. The `q` asks and the `n` answers, so the strand is dropped with no rescue.
   - Save that strand instead, and type `Andreas`. The `d` makes it 9 by 6 with 4 loops, and the `s` saves that over it. `u` and `s` bring it back, but only until you quit.
3. **Should a finished frame open with some of its ribbon in view?** A large one opens on empty squares, and looks lost.
   - Make the 20 by 14 frame of the ticket's first case, press Enter until it's one strand, save, and start again at 80 by 24.
   - The title says "One endless strand!", but the screen shows only the space for the words. Tab and Enter go nowhere. `z` or the arrows find the frame.
