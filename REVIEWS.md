# Reviews

## 2027-01-08, at 47be948

**No bug found.** There are some known gaps for the owner to decide on, below.

### What I tried
- About 7,300 random jobs, with grain groups, trim, flaws, blades of 0 to 1000 mm and boards of up to
  30 m. About 6,100 got a plan, and I checked each with an auditor of my own: positions, sums,
  diagrams, labels, the summary and the printed and saved rack. Each was also run with
  `--shortest-first`, replayed from its seed, and compared with three other seeds that were tried.
- About 48,000 small jobs with no stock, whose racks were built from a known answer (gap 1).
- The owner's 23 cases, and README.md's kitchen.
- Odd labels and wood names, the same job or rack twice, and a report, a job or a rack given in
  place of another.
- Saving onto the inputs, links, a folder and devices; a full or closed output; two runs that save
  to one name; and a name or a rack that changes during the planning.
- The limits: 30,000 pieces, leftovers or pieces in a group, 3,750 flaws on one board, 29,001 stock
  lengths, 5,000 woods and a label of 1 MB.

### For the owner to decide
README.md or NOTES.md already allows each of these. The worst is first.

1. **Some small jobs that fit the rack are refused at any number of tries.** With `blade 3` and no
   stock, take one piece each of 1130, 1120, 1060, 840, 710 and 290, and leftovers of 2840, 1410 and
   1380. They fit with over 450 mm to spare: 1130, 840 and 710 from the first, 1120 from the second,
   and 1060 and 290 from the third. The program exits with 1 and says to list stock "or raise
   --tries", but all 4,294,967,296 tries fail too, after two minutes. With `stock 2440` it buys a
   board that isn't needed. It's rare: 71 of the 48,000 jobs were refused, but 69 of those still were
   at 2,000,000 tries. You settled that such a job gets no more tries than you ask for, when more
   tries were thought to find it. Should a small job always get a plan if there is one?
2. **`--replace` can overwrite the rack that's read, through a link that's made during the planning.**
   Start `cutlist examples/kitchen.job --rack rack --save-rack next --replace --tries 3000000`, and
   run `ln -s rack next` before it ends. The exit code is 0, and `rack` now holds the updated rack.
   README.md admits this, but rule 8 in NOTES.md says "never". It's unlikely by accident.
3. **Some sizes are still read as a short piece and a label,** with exit 0. `1 x 72 cm, Stile` and
   `1 x 72 cm.` are 72 mm, `1 x 2 meters Crown` is 2 mm, and `1 x 19 * 57 * 720 Stile` is 19 mm.
   `1 x 720 Stile, 2 x 450 Rail` is one piece. You asked for the list of refused labels to stay as it
   is.
4. **A wood with two spellings is only reported once.** With `1 x 1500` under `wood Oak 19×57` on the
   rack, a job for `Oak 19x57` gets the warning, and its offcut is saved under its own spelling. The
   next job gets no warning, and still doesn't use the 1500.
5. **`--shortest-first` can still end on a stub.** A grain group of 2300 and 100 on a 2440 board has
   its last piece cut from 137 mm of wood, with no warning. See the open question in NOTES.md.
6. **A job at the limits takes about two minutes** on four cores, even `30000 x 2100` from stock of
   2440 and 3050, where each board holds one piece. 5,000 pieces take under 2 s.

## 2027-01-08, second review, at b15648c

**No bug found.** The six gaps above still stand, since no code has changed. There are four more below.

### What I tried
- **Whether the optimized search really picks the best seed.** I wrote a packer of my own in C, which
  follows every seed to its end. On 6,885 random jobs, with up to 150,000 tries, 70 stock lengths,
  trim and flaws, it agreed with the program on the winning seed, the waste, the length bought and
  which jobs are refused. About 2,000 of them ran on one core, and 323 under valgrind, which has no
  AVX-512.
- **A rack that's handed from job to job:** 20 chains of 100 jobs, with changing blades, keep lengths
  and spellings, and new flawed boards. No leftover was lost, made up or used twice.
- **A failing disk:** errors in reading, writing, syncing and renaming, and a kill or an interrupt in
  the middle of a save. The saved rack was always wholly old or wholly new, and the exit code never 0.
- Other ways to name the rack for `--replace`, such as `no/../rack`, `rack/`, a linked folder and
  `/dev/fd/5`. None changed it. Also pipes as inputs, and names that are very long or aren't UTF-8.
- UTF-16 and Windows-1252 files, joined racks that each have a byte-order mark, invisible characters
  in sizes, wood names that nearly match, and odd forms of `--seed` and `--tries`.
- Lopsided jobs, such as 300 pieces from 30,000 leftovers, 3,000 tiny pieces and a rack of 100,000
  woods. None took over 3 s.

### For the owner to decide
README.md, NOTES.md or one of your tickets allows each of these. The worst is first.

7. **A seed that's given with another rack makes another plan, with no warning.** Plan README.md's
   kitchen, move the saved rack over the old one as it says, and later reprint the labels with
   `--seed 5001-5272-279`. The exit code is 0 and the same seed is printed, but it's a plan for 72 new
   boards in place of 68, and 132 of its 296 labels differ from the first plan's. README.md does say "the
   same job and rack", but by then that rack is gone. Should a seed be refused if they've changed?
8. **Listing a longer stock length can make you buy half as much wood again.** With `blade 3`,
   `10 x 2300` and `stock 2440`, it buys 24.4 m. With `stock 2440 3660` it buys ten of 3660, or 36.6 m:
   12.2 m more, to avoid 1.37 m of scrap. The rest goes on the rack. You settled that the least waste
   wins, but there's no limit on what that costs, and the summary doesn't show the cheaper plan.
9. **`--replace` brings back both losses from your ticket about the lost rack,** with exit 0.
   `cutlist job --save-rack rack.txt --replace`, with `--rack` forgotten, drops every leftover that
   was in rack.txt. `cutlist job --save-rack out --replace > out` leaves just the rack in `out`, and
   the printed plan is lost. You asked for `--replace` to save as it did before.
10. **An invisible character gets a size past the check on labels.** With a zero-width space (U+200B)
    just before or after `cm`, `1 x 72 cm Stile` is a piece of 72 mm, with exit 0. With one before
    `200`, `1 x 1 200 Rail` is 1 mm. Both look just like lines that are refused. It would take pasted
    text. Wood names already ignore such characters.
