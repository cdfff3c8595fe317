# Notes

## Open questions
- May the unknown be a length? The title speaks of a room's area, so it's always that.
- Must every length of the plan be whole, or only those in the answer? Only those in the answer. A wall may stand at a half or a third of a metre, which is what makes rooms of equal width worth noticing. Such a length is never given or derived.

## Rules that must always hold
1. The measurements on the plan allow only one answer, and it's the one in the key.
2. Every step of the key uses whole numbers, and only facts that are given or were found earlier.
3. The plan shows no measurement that the key doesn't use.
4. Walls line up, and rooms touch, in the drawing exactly when they do in the real plan.
5. Measuring the drawing doesn't give the answer.
6. The grade is the one I asked for, and goes by the shortest chain that the solver found.
