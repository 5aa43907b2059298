# Notes

## Open questions
- **Should buying less wood count for more than wasting less?** The spec says to keep the plan with the least unusable waste, and a leftover that goes on the rack isn't waste. So the winner may buy more wood than another plan, and put the difference on the rack. The program follows the spec. To hold that in check, it takes a new board only while the boards in hand are too short in total, or when none has room for the next piece.
- **How short is "unusable"?** The spec doesn't say. A job sets it with `keep`, and otherwise it's anything under 300 mm.

## Rules that must always hold
1. Every piece that I listed is cut exactly once, at its length and from its wood.
2. On every board, the pieces, the saw cuts and what's left add up to the board's length, in whole millimeters, with a full blade's width between any two pieces.
3. Grain-matched pieces come from one board, side by side, in the order that I listed them.
4. The plan only uses boards that I have or can buy, and no leftover twice.
5. The updated rack is what I'll really have: the leftovers that weren't touched, and the new ones that are worth keeping.
6. Of all the plans that were tried, I get the one with the least unusable waste.
7. The plain version, given the winning seed, makes the same plan.
