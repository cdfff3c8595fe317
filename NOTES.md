# Notes

## Open questions
- Should the solver extend a wall across a room? The spec doesn't list that move, so it doesn't. A reader who does finds a shorter whole-number chain in at least 29% of easy, 61% of medium, 91% of hard and 96% of fiendish riddles. About a fifth of medium and hard ones, and half of fiendish ones, would drop a grade, and about as many would have a spare clue. Medium 1 then takes 5 steps and not 9, without its "3 m". Allowing it would change most riddles.

## Rules that must always hold
1. The measurements on the plan allow only one answer, and it's the one in the key.
2. Every step of the key uses whole numbers, and only facts that are given or were found earlier.
3. The plan shows no measurement that the key doesn't use. Every one is needed, even by a reader who extends walls.
4. Walls line up, and rooms touch, in the drawing exactly when they do in the real plan.
5. Measuring the drawing doesn't give the answer, in any of the ways that README.md lists.
6. The grade is the one I asked for, and goes by the shortest chain that the solver found.

## Other rules
- A number keeps its riddle in later versions, with the same text and pictures, unless that riddle is found to be faulty. A run replaces the files that were saved under its grade and number.
- Two numbers may give the same puzzle.
- The unknown is always a room's area.
- A length that's never given or derived may be a fraction: a wall may stand at a half or a third of a metre.
- The house is a rectangle, and no side of a room is under 3 m.
- Two walls are in line only if they're joined, so a reader never has to judge that by eye. Walls that aren't in line are drawn at least 28 pixels apart.
- A clue is a room's area, a room's side, or a length along an outer wall.
- A ratio of areas to lengths is used only where the shared side isn't whole. Otherwise the key takes the two plain steps, and both count toward the grade.
- A ratio compares two rectangles only if they don't overlap, or one is part of the other. In a ratio among four areas, the second pair doesn't overlap the first.
- The solver uses only rectangles made of whole rooms. Within these limits the key is as short as it can be, but a reader who extends a wall, or uses fractions, may find a shorter way.
- The area of several rooms together appears in its step of the key, and not on the key's large plan.
- Rooms are named by how large they're drawn, so a name gives nothing away.
