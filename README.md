# cutlist

cutlist plans how to cut cabinet rails and trim from new boards and a rack of leftovers. You list
the pieces that you need, and it tries thousands of ways to cut them and keeps the one that wastes
the least. It prints cutting diagrams, labels, the rack as it will be afterward, and the boards to
buy.

It's proved that a plan cuts every piece exactly once, that every board adds up to its length, and
that grain-matched pieces stay side by side and in order. Reading your files and printing the plan
are only tested. [The last section](#whats-proved-checked-and-tested) has the details.

## A first job

A *job* gives the width of the saw's blade, the lengths that you can buy and the pieces to cut, all
in millimeters. This one is examples/door.job. Its two drawer fronts are a *grain group*, so they're
cut side by side and the grain runs on from one to the other.

    blade 3
    wood Oak
    stock 2440
    2 x 715 Door stile
    2 x 353 Door rail
    grain Drawer fronts
      1 x 450 Left
      1 x 450 Right
    end

A *rack* lists the leftovers that you already have. This one is examples/door-rack.txt.

    wood Oak
    1 x 940
    1 x 410

From the project's top folder, build the program and then plan the job:

    stet build -o tmp/cutlist
    tmp/cutlist examples/door.job --rack examples/door-rack.txt

That changes no file, and prints this plan:

    CUTTING DIAGRAMS
    === piece   ~~~ grain-matched   | saw cut   ... leftover   xxx scrap

    Board 1: Oak, 940 mm, from the rack
    [~~~~ 450 ~~~~|~~~~ 450 ~~~~|x]
      1.1  450 mm    0 to 450  Left (grain: Drawer fronts #1)
      1.2  450 mm  453 to 903  Right (grain: Drawer fronts #2)
      pieces 900 + saw cuts 6 + scrap 34 = 940 mm

    Board 2: Oak, 410 mm, from the rack
    [== 353 ==|x]
      2.1  353 mm  0 to 353  Door rail
      pieces 353 + saw cuts 3 + scrap 54 = 410 mm

    Board 3: Oak, 2440 mm, new
    [======== 715 ========|======== 715 ========|== 353 ===|....... 648 ........]
      3.1  715 mm      0 to 715  Door stile
      3.2  715 mm   718 to 1433  Door stile
      3.3  353 mm  1436 to 1789  Door rail
      pieces 1783 + saw cuts 9 + leftover 648 = 2440 mm

    LABELS
    1.1  450 mm  Oak  Left (grain: Drawer fronts #1)
    1.2  450 mm  Oak  Right (grain: Drawer fronts #2)
    2.1  353 mm  Oak  Door rail
    3.1  715 mm  Oak  Door stile
    3.2  715 mm  Oak  Door stile
    3.3  353 mm  Oak  Door rail

    UPDATED RACK
    wood Oak
    1 x 648

    SUMMARY
    Wood  Pieces   Waste        To rack  New boards
    Oak        6  106 mm  2.8%   648 mm  1 x 2440

    Waste is the cuts of a 3 mm blade, and offcuts under 300 mm.
    Seed: 0/1350

The plan uses both leftovers and one new board, and 648 mm of that board goes back on the rack. Each
piece has a mark, such as 3.2 for the second piece of board 3, which is on its label too.

For a job of a real size, try examples/kitchen.job with examples/rack.txt.

## Options

| Option | What it does |
|-|-|
| `--rack FILE` | Reads the leftovers that are on hand. |
| `--save-rack FILE` | Writes the updated rack to FILE, which mustn't be there yet. |
| `--replace` | Lets `--save-rack` replace a file that's already there, but never the job or the rack that's read. |
| `--tries N` | Tries N plans for each wood, in place of 8192. `--tries 1` gives textbook best fit, which wastes 5827 mm on the kitchen against 1687 mm. |
| `--seed SEED` | Remakes a plan from the same job and rack, with no search. |
| `--shortest-first` | Puts each board's pieces in order from the shortest, so that those come off while there's still a long board to hold. |

The program exits with 1 if it finds no way to cut the job, 2 for bad input, and 3 if output was
lost.

## Job and rack files

Lengths are whole millimeters, and a line that begins with `#` is a comment. This job has every kind
of line:

    # The width of a saw cut. Round 3.2 up to 4.
    blade 3
    # The shortest offcut that goes back on the rack. It's 300 if you leave this out.
    keep 250

    # Each species and cross-section is a wood of its own.
    wood White oak 19x57
    # The lengths that you can buy. Without this line, only the rack is used.
    stock 2440 3050
    # How much to cut off each end of a new board, from 0 to 1000. It's 0 if you leave this out.
    trim 10
    # COUNT x LENGTH LABEL
    8 x 715 Door stile
    # These are cut from one board, side by side and in this order.
    grain Drawer fronts
      1 x 450 Left
      2 x 600 Middle
      1 x 450 Right
    end

A rack file has just woods and lengths, with any flaws in millimeters from the board's left end:

    wood White oak 19x57
    1 x 1610
    2 x 940
    2 x 3050 flaws 0-15 600-640 1500-1580

Each flaw ends after it starts, lies on the board, and starts beyond the end of the one before.

### Labels

A piece has just one length. It's refused if its label begins like the rest of a size:

- The first word is `cm`, `in`, `inch`, `inches`, `ft` or `feet`, in any case, or a lowercase `m`.
- It starts with digits, a slash and a digit, as `1/2` and `3/4"` do. So write `Quarter round` for
  `1/4 round`.
- It starts with `x`, `X` or `×`, then any spaces, then a digit.

Anything else after the length is taken as the label, such as `M`, `Inner rail`, `X brace` or
`Rail 1/2`, unless the length looks split at its thousands, as in `1 x 1 200 Rail`. So
`1 x 28 in. Stile` and `1 x 28 ½ Stile` are pieces of 28 mm.

### Names of woods

When a run with `--rack` succeeds, each wood that has pieces but no leftover in that rack gets a
line on standard error, in case its name is mistyped:

    cutlist: the rack has no leftovers of Oka

These differences in a wood's name are ignored:

- Upper and lower case, and `×` for `x`.
- Spaces, except that one between two digits counts. So `19 x 57` is `19x57`, but `1 1/2` isn't
  `11/2`.
- Invisible characters, and whether an accented letter is typed as one character or two.

Any other difference makes another wood, such as `19*57` or a missing accent. A `#` in a name is
part of it, as in `Pine #2`, so `Oak # doors` isn't `Oak`.

### Limits

The packer works in 16-bit lanes, so a board can be at most 30 m long and a blade 1 m wide, and one
wood can have at most 30,000 pieces and 30,000 leftovers. Each flaw counts as one more leftover.

## Saving the rack

To keep your rack up to date, add `--save-rack` with a new name, such as `next-rack.txt`. Move that
file over the old rack once the boards are cut. A name that's already taken is refused, unless you
add `--replace`. That replaces any file but the job and the rack that's read, so it won't protect a
rack that you forgot to give with `--rack`.

If the `--save-rack` name comes to mean the job or the rack during the planning, by a link or a
rename, the plan is printed, nothing is saved, and it exits with 3. That's checked once the plan has
been printed. So with `--replace`, it can still be missed in the instant between that check and the
end of the save.

## Printing a plan again

A plan's last line is its *seed*. With the same job and rack, the seed remakes that plan:

    tmp/cutlist examples/door.job --rack examples/door-rack.txt --seed 0/1350

With `--rack`, the seed ends with the rack's total. That's the whole length, flaws included, of its
leftovers of the woods that have pieces. A seed whose total isn't the rack's is refused, and no
`--rack` counts as 0. So keep the old rack if you may want to reprint. A changed job isn't noticed,
and nor is a changed rack with the same total. A seed without a total is taken unchecked.

## End trim and flaws

Both ends of every new board are trimmed, and rack boards aren't. Trim and flaws include the saw
cuts that remove them, so a flaw that's narrower than the blade is widened to the right. Each clear
stretch is then cut like a board of its own, and a grain group lies within one.

    Board 1: Oak, 3050 mm, from the rack, flaws 0-15 600-640 1500-1580
    [#|... 585 ...|#|===== 700 ======|xxx|#|~~ 450 ~~~|~~~~ 550 ~~~~|... 464 ...]
      1.1  700 mm   640 to 1340  Stile
      1.2  450 mm  1580 to 2030  Left (grain: Drawers #1)
      1.3  550 mm  2033 to 2583  Right (grain: Drawers #2)
      pieces 1700 + saw cuts 9 + flaws 135 + scrap 157 + leftover 585 + leftover 464 = 3050 mm

A board that gets any piece has all its flaws cut out, and what's left of each stretch is a leftover
or scrap. A board that gets none stays on the rack with its flaws. Waste is saw cuts, scrap and end
trim, but not flaws. Lengths, positions and percentages go by the whole, untrimmed board.

## Small woods

A wood is *small* if it has no stock and at most 12 pieces, counting a grain group as one. If every
try fails for a small wood, it still gets a plan if there's any way to cut it from the rack. That
may not be the way with the least waste. Its part of the seed is then the word `fit`, as in
`0-fit/4440`, which `--seed` only takes for a small wood. If there's no way, more tries can't help:

    cutlist: Oak doesn't fit the rack

Any other wood that needs the rack can be refused though it fits, at any number of tries.

## Short pieces first

With `--shortest-first`, each clear stretch's pieces run from the shortest on the left to the
longest on the right, and those of the same length stay in their order. The diagram, positions,
marks and labels follow that order. Nothing else changes, so a seed remakes the same boards with or
without it.

A grain group is the exception, since its pieces always stay side by side and in your order. It
moves whole, and goes by the length of its last piece:

      1.1  140 mm      0 to 140  Divider
      1.2  450 mm    143 to 593  Left (grain: Drawers #1)
      1.3  600 mm   596 to 1196  Middle (grain: Drawers #2)
      1.4  450 mm  1199 to 1649  Right (grain: Drawers #3)
      1.5  500 mm  1652 to 2152  Rail

So the last cut can still be from a stub, if a stretch has only short pieces, or groups that end in
one.

## How it works

src/main.stet reads the job and the rack, has src/plan.stet make the plan, prints it with
src/report.stet, and saves the rack with src/saver.stet. For each wood, src/choice.stet chooses a
packing, and src/layout.stet turns that into boards and saw cuts.

The packers see *runs*, each of which is a single piece or a whole grain group, and take each clear
stretch as a board (src/problem.stet). Runs are placed longest first, and a seed decides which stock
to buy and which fit to prefer (src/preferences.stet). src/plain.stet follows one seed in the
obvious way. src/lanes.stet follows 32 at once, one in each SIMD lane, and scans their boards with
masks. src/search.stet spreads those batches over the cores. These save work, and none of them
changes which plan wins:

- A batch gets seeds with similar preferences (src/likeness.stet).
- Only the boards that some lane could use for the next few runs are scanned
  (src/boards_in_hand.stet), eight at a time (src/open_boards.stet).
- A try is given up once it's sure to waste more than the best plan so far (src/outlook.stet).

When every try fails for a small wood, src/fit.stet works through the subsets of its runs.

On four cores of a shared Intel Xeon with AVX-512, the kitchen's 296 pieces take about 6 ms. Eight
kitchens, with 2,000 pieces and 500,000 tries for each wood (slow/batch.sh), take under 2 s and
4 MB, or about twice as long with only AVX2. Time grows with pieces times open boards, so a job at
the limits can take minutes. End trim or many flaws add about a fifth, as tries are given up later.

## What's proved, checked and tested

The proofs run from the job and the rack as they were read, to the plan that's about to be printed.
The main claims are on `make`, `put_shortest_first` and `WoodPlan` in src/plan.stet. src/rules.stet
defines their terms for boards, and src/choice.stet those for the best plan and a refusal. Most
lemmas are in src/proofs/, and `stet doc FILE --code` shows a file without its proofs. The claims
about saving and totals are in src/main.stet, and the rule for labels is the type `Label` in
src/job.stet.

### Proved

These hold for every job, rack, seed and number of tries:
- Every piece is cut exactly once, at its length and from its wood.
- No piece and no offcut has any end trim or flaw in it. Nothing more is cut away as trim or flaw
  than was listed, except that a narrow flaw is widened to the blade.
- Each board's pieces, saw cuts, end trim, flaws, scrap and leftovers add up to its full length. In
  each stretch, the pieces start at the left, are exactly one blade apart, and none is past the end.
- Grain-matched pieces are in one stretch, side by side and in order.
- Every board in the plan gets a piece. A new board is a stock length of its wood, and has that
  wood's trim. Any other is one of that wood's leftovers, untrimmed. No leftover is used twice.
- The updated rack has just the leftovers that weren't used, of every wood and with their flaws, and
  the offcuts that are at least the keep length.
- No seed that was tried gives a wood a plan with less waste, even a try that was given up early. A
  tie goes to the plan that buys less, and then to the lower seed. The winner may not have the least
  waste that's possible, or buy the least wood.
- With the same job and rack, the winning seed remakes the plan: a number by the plain packer, and
  `fit` by src/fit.stet. A search only uses `fit` for a small wood for which every try failed.
- Once a seed has been read as having a total, nothing is planned from a rack with another.
- Putting the shortest first keeps all of the above, and changes only the order of the cuts. Each
  stretch of each board has the same pieces, sawdust and offcut, and the seeds and the updated rack
  are the same.
- The sort for `--shortest-first` puts a stretch's pieces from short to long, unless it has a grain
  group. Either way, the last piece is no shorter than before. Only tests show that the sort is
  used.
- Planning always ends, and never panics.
- A job gets a plan if each piece and grain group fits some stock length once that's trimmed, unless
  `--seed` has the wrong number of parts, or has `fit` for a wood that isn't small. A job that needs
  the rack is only refused by the search if every try fails for one of its woods. If that wood is
  small, there's also no way to share its pieces and grain groups among the rack's clear stretches,
  with a blade between each two pieces.
- Every piece's label has passed the check for the rest of a size, such as `cm`. That the check
  refuses just the labels listed above is only tested.
- Without `--replace`, saving changes no file that's already there. With it, a file is only replaced
  if it was neither the job nor the rack that's read once the plan had been printed, going by
  the names that they were given.

The proofs assume that memory doesn't run out, and that Stet's libraries keep their claims. They're
about the source, and say nothing of speed. On a few disks, such as some shared folders, a save can
miss a file that's made in the instant before it ends.

### Checked on every search

It's checked, as well as proved, that the plain packer makes the same packing from the winning seed.
That's there in case the vector code is built wrong. The tests run it a lane at a time, and only the
scripts in slow/ try an optimized build.

### Only tested

The tests of the whole command are in src/command/, with a file for each subject. The scripts in
test/ and slow/ run the built program. No proof covers these:
- Reading the files and the options, including each wood's trim, each board's flaws, which pieces
  are in which grain group, and which names are the same wood. It's proved only that what's read is
  within the limits, numbered in order and has no wood twice, and that a board's flaws are on it and
  in order.
- Printing the plan, including its labels, totals and boards to buy, and saving the rack with its
  flaws. src/report.tests audits the printed text of generated jobs. test/audit.awk audits that of
  two large ones, and slow/largest.sh runs those at the limits.
- That `--shortest-first` sorts every stretch, that none is sorted without it, that pieces of the
  same length keep their order, and where a grain group goes. test/shortest_first.sh compares large
  jobs' reports with and without it.
- Printing and reading a seed and its total, which woods are small, each refusal's message, and
  which of several faults is reported.
- The order of the rack, and that reordering its file changes no plan.
- That the job or the rack isn't replaced after it's been renamed (test/save.sh).
- That a name that's taken is refused before the planning, and which woods are reported as having no
  leftovers.
- That the search beats textbook best fit on a real kitchen, and that a seed goes on meaning what it
  did.
