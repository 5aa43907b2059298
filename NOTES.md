# Notes

## Open questions
None.

## Rules that must always hold
1. Every piece that I listed is cut exactly once, at its length and from its wood.
2. On every board, the pieces, saw cuts, end trim, flaws, scrap and leftovers add up to its full length, in whole millimeters, with a full blade's width between any two pieces.
3. No piece includes any flaw or end trim, and no flaw goes back on the rack as clear wood.
4. Grain-matched pieces come from one clear stretch of one board, side by side, in the order that I listed them.
5. The plan only uses boards that I have or can buy, and no leftover twice. The updated rack is what I'll really have: the leftovers that weren't touched, and the new ones that are worth keeping.
6. Of all the plans that were tried, I get the one with the least waste, as it's printed.
7. A printed seed remakes its plan from the same job and rack, and a number in it does so by the plain packer. A seed with a total never plans from a rack with another.
8. A small wood is only refused by the search if there's no way to cut it.
9. With `--shortest-first`, I get the same pieces from the same boards, with the same waste and the same leftovers, as without it.
10. A job with a label that begins in one of the ways that README.md lists never gets a plan.
11. Saving changes no file that's already there unless I give `--replace`, and never the job or the rack that's read.

## Other rules
Job and rack files:
- A line may end in LF, CR LF, CR or any other of Unicode's line breaks.
- A length that looks split at its thousands is refused outside a piece's line too, as in `stock 2 440`. The label of a piece under 30 mm can't begin with a three-digit number.
- Naming a wood again, in any spelling that matches, adds to it. The plan uses the job's first spelling, and the updated rack keeps the rack's first.
- `trim` covers all of its wood's stock, wherever it stands under that wood, and naming the wood again doesn't allow a second one.
- Two grain groups with one name are separate, and may go on different boards. Their marks tell them apart.

Cutting:
- A piece that ends flush with its clear stretch needs no cut after it. If less than a blade's width is left, the last cut takes just that.
- End trim takes just what `trim` says, even if that's less than the blade's width.
- Each flaw is widened by itself, even one at the board's left end, and then those that touch or overlap are joined.
- With `--shortest-first`, grain groups and single pieces whose last pieces are the same length go by their first pieces, and then stay in the order that they have without it.

Choosing a plan:
- Each wood is searched by itself, over the seeds from 0 up, so the same input always gives the same plan.
- The least waste wins even where another plan buys less. In a tie, the plan that buys less is the one whose new boards are shorter in total, counting them whole.
- Of stretches that fit a piece equally well, the one on the board that the rack lists first is used, and then the leftmost.
- There's no limit on how many boards of a stock length can be bought. A new one is only taken while the clear stretches in hand are too short in total, or when none has room for the next piece.
- A wood with a `stock` line isn't small, even if that stock is too short to use.

Seeds:
- The printed seed has a number, or `fit`, for each wood that has pieces, in the job's order. Without `--rack` it has no total, even if `--seed` had one.
- `--seed` takes `fit` for any small wood, even one that a try could cut. A number that runs out of boards is refused with the advice to list stock or raise `--tries`, even for a small wood.

Refusals and warnings:
- If any piece can't be placed, the whole job is refused. A wood gets no more tries than were asked for, though more may find a way.
- If no stretch can hold a piece or a grain group, the message ends "once end trim and flaws are cut off" if any whole board is long enough, even one that they leave nothing of.
- An option that takes a value can only be given once. To use two racks, put them in one file.
- `--replace` without `--save-rack` is bad input.
- Woods with no leftovers are reported in the order that the job first names them, and as it first spells them. A wood whose last leftover the plan uses isn't reported.

The updated rack:
- It's listed longest first. Within a length, clear boards come first, and flawed ones are compared a number at a time, from the left. Only boards with the same flaws as listed share a line.
- A leftover that isn't touched stays on it with its flaws as listed, even if it's shorter than `keep`, has no clear wood or its wood isn't in the job. A saved rack has no comments.
- A saved rack may have over 30,000 leftovers of a wood. It's then refused as input, even by a job that doesn't use that wood.
- It's saved after the plan is printed, and isn't saved if printing fails.
- Without `--replace`, anything that has the `--save-rack` name is refused before planning, with exit 2: even an empty file, a folder, a device or a broken link. If the name is taken during the planning, the plan is printed, that file is left alone, and the exit code is 3.
- For saving, the job and the rack are the files that were read, even if they've been renamed, and also whichever files have their names by then.
