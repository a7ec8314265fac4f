# Knotwork Border Maker

Place little walls in a field of woven ribbon and watch it reweave itself, aiming for a design made of one endless strand. Each loop has its own color, and `<>` marks every place where one move would join two of them.

    ██████▄ ▀█████▄ ▀█████▄ ▀█████▄ ▀█████
    ██   ▀██▄    ▀██▄    ▀██▄    ▀██▄   ██
    █▀ ▄█▄ ▀█▀ ▄█▄ ▀█▀ ▄█▄ ▀█▀ ▄█▄ ▀█▀ ▄██
     ▄██▀    ▄██▀    ▄██▀    ▄██▀    ▄██▀
    ██▀ ▄█▄ ▀█▀ ▄█▄ ▀█▀ ▄█▄ ▀█▀ ▄█▄ ▀█▀ ▄█
    ██   ▀██▄    ▀██▄    ▀██▄    ▀██▄   ██
    █████▄ ▀█████▄ ▀█████▄ ▀█████▄ ▀██████

## Running it

    stet build
    tmp/main           # keeps the design in ./knot
    tmp/main easter    # keeps it in ./easter

A new design starts as a border of four loops, which fits a terminal of 80 by 24. Press Enter five times to see it become one strand, and `s` to save it. Colors repeat once the terminal runs out of them: 16 colors serve 12 loops.

| Key | What it does |
|-|-|
| Arrows, or `h` `j` `k` `l` | Move by half a square. The sheet scrolls, so you can paint past the edge of the screen |
| Space, on a crossing | Place an upright wall, then turn it level, then take it away |
| Space, in a square's middle | Paint the square, or cut it out |
| `p`, `x` | Paint, or cut out, each square that you move to. The same key or Esc stops |
| `w`, `d` | Make the design wider or deeper, by repeating the cursor's column or row |
| Tab, Shift-Tab | Go to the next or the previous `<>` |
| Enter | Take the joining move under the cursor, or else go to the nearest one |
| `t` | Step through the symmetries: off, mirror, four-way and half turn |
| `c` | Make the whole design symmetric |
| `u`, `r` | Undo or redo all that one key changed |
| `z` | Zoom out or in |
| `m` | Hide or show the walls, hints and marks |
| `s`, `q`, `?` | Save, quit, help |

### Symmetric frames

With symmetry on, you design one part and the rest follows. Mirror matches left and right, four-way matches top and bottom too, and half turn looks the same upside down. The middle is that of the paint when you turn symmetry on, and stays there until it's off again, unless `w` or `d` moves it.

The symmetry carries each place to its *twins*, and together they are a *set*. Space and the brushes change the whole set. A set is *odd* if its places differ in paint or wall, and the title counts those. `c` makes each set take after its first place in reading order.

Many frames can't be both symmetric and one strand, so Enter changes just the place under the cursor. It then goes to a twin that differs and has a `<>`, if there is one.

              ┏
    (██)       ██
                 ┛
    a twin    a place of an odd set

### Room for a longer name

`w` repeats the cursor's column of squares, with its paint and the walls between its own squares, and moves the rest over to the right. `d` repeats its row, and moves the rest down. So in the space for the words they make that space larger, and in a side of the frame they make that side thicker. A column or row with no paint isn't repeated.

With symmetry on, they also repeat the column or row of the square's twins, and the middle moves to match. One `u` takes all of that back. Undo and redo move the middle even if you've turned symmetry on since the `w` or `d`.

### The files

Saving writes three files in the design's folder:

- `knot-drawing.txt` is the knot in block characters, as above.
- `knot-guide.txt` is the guide for inking. It has a lettered grid to pencil in, and each loop's route, as in `turn B1  over C2  under D3`. With symmetry on, it names that and lists the odd sets.
- `knot-plan.txt` has the squares and walls, and is opened the next time. With symmetry on, its second line is like `Symmetry: mirror about line 7, column 9`, which gives the middle as a place in that file.

If you've typed into the drawing or the guide, or they don't match the plan, saving first copies them to `knot-drawing-old.txt` and `knot-guide-old.txt`. Further copies are numbered, and none is ever replaced.

Other plans may appear beside them: `knot-unsaved.txt` if the program is stopped with unsaved changes, and `knot-replaced.txt` if a save finds a plan that was saved from another window. Further ones are numbered. To open one, rename it to `knot-plan.txt`, which takes the place of the saved plan, and then start the program and save.

### When it's stopped

After a closed terminal, SIGTERM, SIGHUP, SIGINT or SIGQUIT, the rescue has all that the screen had shown, even if the program looked hung. If the terminal has stalled, the program may take another 15 seconds to end. The rescue has these limits:

- After a signal, it has five seconds to write the plan. That's too few if the disk has hung, or the design is many thousands of squares across in both directions.
- There's none after a power cut, SIGKILL or any other signal, and a further SIGINT cuts it short. A program that's suspended starts it only once it's continued.
- Very rarely, it can be held up for good if the program starts a write to a stalled terminal at the same instant.

## What's proved

For any painted area and any walls:

- Along every ribbon, crossings alternate between over and under, and at each crossing exactly one of the two ribbons is on top (src/field.stet).
- No ribbon has a loose end. Each one stays in the painted area, and comes back to where it began (src/weave.stet).
- The loop count is exact. Every piece of ribbon in the painted area comes exactly once, in exactly one of the loops that are counted (src/weave.stet).
- Every suggested move can be taken, changes just its own junction, and lowers the count by exactly one (src/joins.stet and src/design.stet).
- Wherever one move would lower the count, there's a suggestion. When none is left, squares that share a side are all in one strand (src/proofs/hints.stet).
- A design with paint but no `<>` opens with the cursor on its first square in reading order (src/app.stet). That the square is in view is only tested.
- Every wall stands between two painted squares (src/field.stet).
- `w` and `d` lose no square or wall. If the cursor's column or row has paint, they add just a copy of it and of its twins' column or row, with no wall between a copy and its original. Otherwise they change nothing (src/app.stet and src/stretch.stet).
- After `w` or `d`, the cursor keeps its place in the pattern, and a brush stays down. The symmetry's middle moves half a square for each column or row added (the same files).
- With symmetry on, a design with no odd set still has none after any Space, brush stroke, `w` or `d`, and no design has one after `c`. The count of odd sets is zero just when there are none (src/app.stet, src/design.stet, src/symmetry.stet and src/stretch.stet).
- Space, a brush, Enter, `c`, `w` or `d` adds one step to undo if it changes anything, and none if it doesn't. `t` changes no square or wall, and adds no step (src/app.stet).

These rules are proved in part:

- Undo gives back exactly the squares and walls from before the step, and the middle too unless `t` has been pressed since. Undoing `w` or `d` moves the middle back half a square for each column or row, in whichever symmetry is on (src/app.stet, src/patch.stet and src/stretch.stet). Redo is only tested, and so is undoing a step again after it's redone.
- Painting, cutting or setting a wall changes just that place and its twins, and a square that's cut out takes the walls on its sides with it. Making a design symmetric copies the first place of each set (src/field.stet and src/symmetry.stet). That Space, the brushes and `c` make the right one of these changes, in the right place, is only tested.
- Each loop has its own color number, and while the terminal has colors enough, each number is one of them (src/inks.stet and src/design.stet). That different numbers show as different colors is only tested, with 16 colors, 256 and full color. With many loops, some are too close to tell apart by eye.
- A save that succeeds has written all three files from the current knot and symmetry, and one that fails leaves the changes unsaved. The program replaces no other file, so it never overwrites a plan that it has set aside (src/main.stet, src/storage.stet and src/saving.stet). The files' names, what they say, and setting a plan aside when it's needed are only tested.
- A save replaces a drawing or a guide only after it has read it, and found it missing, or the same as the new one, or a page of the plan that it found, or has written an exact copy to a new file (src/storage.stet). The copies' names, the message about them, and that no needless copy is made are only tested.
- `q` quits with unsaved changes only after a save that worked, or after `n` (src/saving.stet). Noticing that there are changes is only tested, and so is keeping them when the program is stopped in any other way.

## What's only tested

The proofs don't cover how the weave is shown, or that each key starts the right action. These are tested, mostly on generated fields:

- The drawing has a gap just where a ribbon passes under, and no ink in a square that's cut out.
- The guide's routes, its chart and the drawing agree with each other and with the walls at every junction, on cards up to 360 squares wide.
- The screen shows each ribbon in its loop's color, near and far, and every wall and `<>` that's in view. From afar, a character that two loops share has the color of the one with more dots.
- Which sets are odd, how many there are, their marks and the twins' on the screen, and their list in the guide.
- A saved plan opens with the same squares, walls, symmetry and middle. A crash or a failing disk leaves each file whole, and the next start says if they don't match.
- A crash or a failing disk loses no drawing or guide that can't be made again, and a start says if their plan is missing.
- Sittings that share a folder lose none of each other's saves, and leave the three files of one knot.
- Painting, cutting, walls, choosing a symmetry, copying, `w`, `d`, undo, redo and what counts as unsaved agree with a plain model. So do the twin that Enter goes to, where undo and redo leave the cursor, and where they leave the middle after `t`. A middle that's centered stays so when a `w` or `d` from before `t` is undone or redone. The history stays small on a large panel.
- A loop that `w` or `d` only moves keeps its color.
- The keys, and that unsaved changes outlive Ctrl-C, even if it's held down, a signal and a closed terminal. They outlive the last two however many keys are waiting, however long one takes, and even if the terminal has stalled.
- A panel of 10,000 squares in the built program.

## What's checked as it runs

Indexes, arithmetic and a few conditions on calls, such as that a stitch is painted when its ink is looked up, are checked at run time. It isn't proved that they never fail.
