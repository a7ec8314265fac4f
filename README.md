# Knotwork Border Maker

Place little walls in a field of woven ribbon and watch it reweave itself, aiming for a design made of one endless strand. Each loop has its own color, and `<>` marks every place where one move would join two of them.

    ██████▄ ▀█████▄ ▀█████▄ ▀█████▄ ▀█████
    ██   ▀██▄    ▀██▄    ▀██▄    ▀██▄   ██
    █▀ ▄█▄ ▀█▀ ▄█▄ ▀█▀ ▄█▄ ▀█▀ ▄█▄ ▀█▀ ▄██
     ▄██▀    ▄██▀    ▄██▀    ▄██▀    ▄██▀
    ██▀ ▄█▄ ▀█▀ ▄█▄ ▀█▀ ▄█▄ ▀█▀ ▄█▄ ▀█▀ ▄█
    ██   ▀██▄    ▀██▄    ▀██▄    ▀██▄   ██
    █████▄ ▀█████▄ ▀█████▄ ▀█████▄ ▀██████

## Running it

    stet build
    tmp/main           # keeps the design in ./knot
    tmp/main easter    # keeps it in ./easter

A new design starts as a border of four loops, which fits a terminal of 80 by 24. Press Enter five times to see it become one strand, and `s` to save it.

| Key | What it does |
|-|-|
| Arrows, or `h` `j` `k` `l` | Move by half a square. The sheet scrolls, so you can paint past the edge of the screen |
| Space, on a crossing | Place an upright wall, then turn it level, then take it away |
| Space, in a square's middle | Paint the square, or cut it out |
| `p`, `x` | Paint, or cut out, each square that you move to. The same key or Esc stops |
| Tab, Shift-Tab | Go to the next or the previous `<>` |
| Enter | Take the joining move under the cursor, or else go to the nearest one |
| `u`, `r` | Undo, redo |
| `z` | Zoom out or in |
| `m` | Hide or show the walls and hints |
| `s`, `q`, `?` | Save, quit, help |

Saving writes three files in the design's folder:

- `knot-drawing.txt` is the knot in block characters, as above.
- `knot-guide.txt` is the guide for inking. It has a lettered grid to pencil in, and each loop's route, as in `turn B1  over C2  under D3`.
- `knot-plan.txt` has the squares and walls, and is opened the next time.

## What's proved

For any painted area and any walls:

- Along every ribbon, crossings alternate between over and under, and at each crossing exactly one of the two ribbons is on top (src/field.stet).
- No ribbon has a loose end. Each one stays in the painted area, and comes back to where it began (src/weave.stet).
- The loop count is exact. Every piece of ribbon in the painted area comes exactly once, in exactly one of the loops that are counted (src/weave.stet).
- Every suggested move can be taken, changes just its own junction, and lowers the count by exactly one (src/joins.stet and src/design.stet).

## What's only tested

The proofs are about the weave, and not about how it's shown. These are tested:

- The screen, the drawing and the guide show that weave, with a gap just where a ribbon passes under.
- No two loops have the same color.
- There's a suggestion until each patch of paint is one strand.
- A saved plan opens as the same knot, and a save that fails leaves the old plan or the new one.
- The keys, undo and redo, and a panel of 10,000 squares in the built program.
