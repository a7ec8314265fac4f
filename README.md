# Knotwork Border Maker

This program designs frames of interlaced ribbon for hand-lettered cards, such as a monastery's guest cards. You shape the frame in a terminal, and it saves a drawing and a guide from which you ink the frame onto the card.

You paint the area to fill, leave a space for the words and place little walls that turn the ribbon back. The program weaves the rest. The aim is a design made of one endless strand, so each loop has its own color, and `<>` marks every place where one move would join two of them.

    ██████▄ ▀█████▄ ▀█████▄ ▀█████▄ ▀█████
    ██   ▀██▄    ▀██▄    ▀██▄    ▀██▄   ██
    █▀ ▄█▄ ▀█▀ ▄█▄ ▀█▀ ▄█▄ ▀█▀ ▄█▄ ▀█▀ ▄██
     ▄██▀    ▄██▀    ▄██▀    ▄██▀    ▄██▀
    ██▀ ▄█▄ ▀█▀ ▄█▄ ▀█▀ ▄█▄ ▀█▀ ▄█▄ ▀█▀ ▄█
    ██   ▀██▄    ▀██▄    ▀██▄    ▀██▄   ██
    █████▄ ▀█████▄ ▀█████▄ ▀█████▄ ▀██████

## Your first card

Build the program, and start it in a terminal of at least 80 by 24. It keeps the design in the folder that you name, or in `knot` if you name none.

    stet build
    tmp/main easter

A new design is a border of 9 by 5 squares, with four loops. The cursor is the `[<>]` near its top left corner.

1. Press Down four times and Right three times. The cursor is now in the space for the words.
2. Press `w` to make that space wider, and `d` to make it deeper. It's now 6 squares by 2.
3. Press Enter six times. Enter goes to the nearest `<>`, and the next Enter joins two loops there. The title now says "One endless strand!"
4. Press `s` to save, and `q` to quit.

For a longer name, press `w` more often in step 2, and then press Enter until there's one strand. Make room first, since `w` and `d` change the loops.

**Don't type the guest's name in the program.** It takes no words, and letters act as keys. Typing "Andreas" would deepen the frame and save it, and "Jacqueline" would quit without saving. You letter the name on the card by hand.

The folder `easter` now has three files:

- `knot-guide.txt` is the guide for inking, and says "10 by 6 squares, 1 loop, 69 crossings." Print it in a fixed-width font, and pencil its lettered grid onto the card. Then ink the ribbon along its route, which reads `turn B1    turn C2    over B3` and so on.
- `knot-drawing.txt` shows the finished knot in block characters, like the one above. Keep it beside you to check your inking.
- `knot-plan.txt` holds the squares and walls. Leave it in the folder, and `tmp/main easter` will open the design again.

## The keys

| Key | What it does |
|-|-|
| Arrows, or `h` `j` `k` `l` | Move by half a square. The sheet scrolls, so you can paint past the edge of the screen |
| Space, on a crossing | Place an upright wall, then turn it level, then take it away |
| Space, in a square's middle | Paint the square, or cut it out |
| `p`, `x` | Paint, or cut out, each square that you move to. The same key or Esc stops |
| `w`, `d` | Make the design wider or deeper, by repeating the cursor's column or row |
| Tab, Shift-Tab | Go to the next or the previous `<>` |
| Enter | Take the joining move under the cursor, or else go to the nearest one |
| `t` | Step through the symmetries: off, mirror, four-way and half turn |
| `c` | Make the whole design symmetric |
| `u`, `r` | Undo or redo all that one key changed |
| `z` | Zoom out or in |
| `m` | Hide or show the walls, hints and marks |
| `s`, `q`, `?` | Save, quit, help |

Colors repeat once the terminal runs out of them. A terminal with 16 colors has enough for 12 loops.

### Symmetric frames

With symmetry on, you design one part and the rest follows. Mirror matches left and right, four-way matches top and bottom too, and half turn looks the same upside down. The middle is that of the paint when you turn symmetry on, and stays there until it's off again, unless `w` or `d` moves it.

The symmetry carries each place to its *twins*, and together they are a *set*. Space and the brushes change the whole set. A set is *odd* if its places differ in paint or wall, and the title counts those. `c` makes each set take after its first place in reading order.

Many frames can't be both symmetric and one strand, so Enter changes just the place under the cursor. It then goes to a twin that differs and has a `<>`, if there is one.

              ┏
    (██)       ██
                 ┛
    a twin    a place of an odd set

With symmetry on, the guide names it and lists the odd sets. The plan's second line is then like `Symmetry: mirror about line 7, column 9`, which gives the middle as a place in that file.

### Room for a longer name

`w` repeats the cursor's column of squares, with its paint and the walls between its own squares, and moves the rest over to the right. `d` repeats its row, and moves the rest down. So in the space for the words they make that space larger, and in a side of the frame they make that side thicker. A column or row with no paint isn't repeated.

With symmetry on, they also repeat the column or row of the square's twins, and the middle moves to match. One `u` takes all of that back. Undo and redo move the middle even if you've turned symmetry on since the `w` or `d`.

## How your work is kept

`q` asks before it drops unsaved changes.

If you've typed into the drawing or the guide, or they don't match the plan, saving first copies them to `knot-drawing-old.txt` and `knot-guide-old.txt`. Further copies are numbered, and none is ever replaced.

If a save finds a plan that was saved from another window, it first copies that to `knot-replaced.txt`. If the program is stopped with unsaved changes, it rescues them to `knot-unsaved.txt`. Further ones are numbered, as in `knot-unsaved-2.txt`. To open one, rename it to `knot-plan.txt`, which takes the place of the saved plan, and then start the program and save.

There's a rescue after Ctrl-C, a closed terminal, SIGTERM, SIGHUP, SIGINT or SIGQUIT. It has all that the screen had shown, even if the program looked hung. If the terminal has stalled, the program may take another 15 seconds to end. The rescue has these limits:

- It fails if the folder can't be written, as when the disk is full or unplugged. The program says so as it ends, and the changes are lost. A save that fails leaves you in the program to try again, so save early.
- After a signal, it has five seconds to write the plan. That's too few if the disk has hung, or the design is many thousands of squares across in both directions.
- There's none after a power cut, SIGKILL or any other signal, and a further SIGINT cuts it short. A program that's suspended starts it only once it's continued.
- Very rarely, it can be held up for good if the program starts a write to a stalled terminal at the same instant.

## What's proved, and what's only tested

The knot itself is proved right, for any painted area and any walls. So are the main rules of editing, and that a save replaces only what it should. How the knot is shown, that each key starts the right action, and the rescue are only tested. The tests mostly use generated designs.

### The knot
These are proved, in src/field.stet, src/weave.stet, src/joins.stet, src/design.stet and src/proofs/:

- Along every ribbon, crossings alternate between over and under, and at each crossing exactly one ribbon is on top.
- No ribbon has a loose end. Each one stays in the painted area, and comes back to where it began.
- The loop count is exact. Every piece of ribbon comes exactly once, in exactly one of the loops that are counted.
- Every suggested move can be taken, changes just its own junction, and lowers the count by exactly one.
- Wherever one move would lower the count, there's a suggestion. When none is left, squares that share a side are all in one strand.
- Every wall stands between two painted squares.

### Editing
These are proved, in src/app.stet and the modules that it uses:

- Painting, cutting or setting a wall changes just that place and its twins, and a square that's cut out takes its walls with it. Making a design symmetric copies the first place of each set.
- With symmetry on, a design with no odd set still has none after any Space, brush stroke, `w` or `d`, and no design has one after `c`. The count of odd sets is zero just when there are none.
- `w` and `d` lose no square or wall. They add just a copy of the cursor's column or row and of its twins', with no wall between a copy and its original, or nothing if the cursor's has no paint. The cursor keeps its place in the pattern, a brush stays down, and the middle moves half a square for each column or row added.
- Space, a brush, Enter, `c`, `w` or `d` adds one step to undo if it changes anything, and none if it doesn't. `t` changes no square or wall, and adds no step.
- Undo gives back exactly the squares and walls from before the step. Undoing `w` or `d` moves the middle back half a square for each column or row, in whichever symmetry is on, and undoing any other step leaves the middle alone.

The rest is only tested, against a plain model. That covers which change Space, a brush or `c` makes and where, which sets are odd, the twin that Enter goes to, and where undo leaves the cursor. It also covers redo, undoing a step that was redone, and that a centered middle stays centered. Other tests show that the history stays small on a large panel.

### The screen, the drawing and the guide
These are proved, in src/inks.stet, src/design.stet and src/app.stet:

- Each loop has its own color number, and while the terminal has colors enough, each number is one of them.
- A design with paint but no `<>` opens with the cursor on its first square in reading order.

These are only tested:

- The screen shows each ribbon in its loop's color, near and far, and every wall and mark that's in view. From afar, a character that two loops share has the color of the one with more dots. The square that a design opens on is in view.
- Different numbers show as different colors, though with many loops some are too close to tell apart by eye. A loop that `w` or `d` only moves keeps its color.
- The drawing has a gap just where a ribbon passes under, and no ink in a square that's cut out.
- The guide's routes, its chart and the drawing agree with each other and with the walls, on cards up to 360 squares wide. The guide lists the right odd sets.

### Your files
These are proved, in src/main.stet, src/storage.stet and src/saving.stet:

- A save that succeeds has written all three files from the current knot and symmetry, and one that fails leaves the changes unsaved. The program replaces no other file, so it never overwrites a copy or a rescue.
- A save replaces a drawing or a guide only if it has found it missing, the same as the new one or a page of the plan that was there, or has written an exact copy to a new file.
- `q` quits with unsaved changes only after a save that worked, or after `n`.

These are only tested:

- The files have the right names and contents, and a saved plan opens with the same squares, walls, symmetry and middle. That includes a panel of 10,000 squares in the built program.
- Another window's plan is copied when it has to be, no needless copy is made, and the message names each copy. Windows that share a folder lose none of each other's saves, and leave the three files of one knot.
- A crash or a failing disk leaves each file whole, and loses no drawing or guide that can't be made again. The next start says if the files don't match, or the plan is missing.
- Unsaved changes are noticed, and outlive Ctrl-C, even if it's held down or the disk is slow. They outlive a signal or a closed terminal however many keys are waiting, however long one takes, and even if the terminal has stalled.

### What's checked as it runs
Indexes, arithmetic and a few conditions on calls, such as that a stitch is painted when its ink is looked up, are checked at run time. It isn't proved that they never fail.
