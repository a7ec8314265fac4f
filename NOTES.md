# Notes

## Open questions
- SPEC.md doesn't say what a guide for inking holds. Here it's a text sheet: a lettered grid with the dots, walls and crossings to pencil in, and then each loop's route, crossing by crossing.
- Two loops may meet only at a wall that's already there, where no new wall could join them. So a suggested move may also be to take a wall away.
- The brother letters the words himself, so the program leaves the space blank and takes no text.

## Rules that must always hold
1. Along every ribbon, crossings alternate strictly between over and under.
2. No ribbon has a loose end.
3. Ribbon fills all that I painted, and never enters the space that I cut out.
4. The loop count is exact, and each loop has its own color.
5. Taking a suggested joining move always lowers the count by one.
6. What's saved is the knot that I see, and it opens again as I left it.
