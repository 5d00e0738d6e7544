# Reviews
The owner has settled all the questions below. README.md and NOTES.md give the rules as they now stand.

## 2027-01-06, at 8f2fbf6
**No bug found.**

### What was tried, on the built program
- 6,000 random plants against a separate exact model, comparing every cell, verdict, trap and exit
  code. They had up to 9 machines, any of them off, loops that let out 1 part in 10^25, limits met by
  equality, tied machines, 0 to 255 decimals, and names such as `rest`, `limit`, `at` and `--off`.
- The example line cut short at every byte, and 20,000 damaged copies of it. None panicked.
- Decimal commas, thousands separators, odd line breaks and encodings, invisible characters, `#` in
  odd places, the same file twice, and the report piped back in.
- Empty, repeated, dashed and non-UTF-8 names after `--off`; a link, a pipe and a folder as the file;
  and an output that's full or closed.
- README.md's sample reports, and its sizes up to 40,000 machines and a million limits.

### For the owner to decide
Each of these follows README.md and NOTES.md, but could hurt a user.

1. **One word too many or too few turns an outlet into a feed, or a feed into an outlet,** with a
   believable report and exit code 0. Put a line where the dots are:

       feed in -> screen: PET 9
       machine screen
       overs -> bales: PET 0.4
       unders -> residue: rest
       ...
       bin bales wants PET
       bin residue

   | Line that was meant | PET recovery | Line that was typed | Read as | PET recovery |
   |-|-|-|-|-|
   | `back -> screen: PET 0.1` | 44.444% | `feed back -> screen: PET 0.1` | a feed | 40.000% |
   | `feed extra -> screen: PET 0.5` | 40.000% | `extra -> screen: PET 0.5` | an outlet | 80.000% |
   | the same | 40.000% | `Feed -> screen: PET 0.5` | an outlet | 80.000% |

   Only `feed -> ...` is refused. The last two slip through only if the amounts could be fractions,
   as small ones in tonnes can. Should an outlet named `Feed` be refused too, and should feeds have
   to come before the machines?
2. **A material that's misspelled in a feed is a new material.** With `PET 9, PTE 1` and an outlet
   that takes `PET 0.9`, recovery is 90%, though 81% of the real PET is baled. README.md warns of
   this, but says that the extra column shows it, and a look-alike such as `PЕT` with a Cyrillic `Е`
   gives two columns that both read `PET`. Should a material that only feeds mention get a warning?
3. **A trap that's caused by `--off` doesn't say so.** If machine `a` has `out -> bales: PET 0.9` and
   `again -> a: rest`, then `--off a` prints just `PET can never leave the loop of a (it gets there by
   in -> a)`. In a saved log, that reads as a fault of the normal line. Should the refusal name the
   machines that are off, as a report does?
4. **Long fractions make a large line slow,** which README.md's Size doesn't mention. With 40
   materials and 200 machines that each send some back, fractions of 2 digits took 2 seconds, and
   those of 16, as pasted from a spreadsheet, took 103. With 20 materials and 30 machines, 16 digits
   took under half a second. Does any real line come near the larger size?

## 2027-01-06, at 333fe02
**No bug found.** This looked where the review above didn't. Its four questions are still open.

### What was tried, on the built program
- 5,000 loops with numbers of up to thousands of digits, against exact answers, since the proofs take
  `big` on trust. They were near powers of 2 and 10, Fibonacci numbers, and fractions not in lowest
  terms.
- 3,000 plants of 10 to 45 machines, in shuffled order and some with machines off, against a separate
  exact model. It compared belts, loads, bins' amounts and the highest feed. In the 1,649 that
  trapped, every loop was named, and each way in was real.
- Input, output and refusals through pipes that stall for two minutes, blocking or not; a named pipe
  whose writer comes late; a terminal; signals; and a file size limit partway through the report.
- Every pair of capital and small letters in Unicode 14, every letter that can be typed in two ways,
  and every control, format and space character at the end of a material's name.
- `--off=NAME`, `--off` after the file, two names after one `--off`, and mistyped options.
- Other shapes of large line. With 60 machines that all feed each other, 5,000 feeds, or 100 machines
  and 40 materials, none took 3 seconds. Only sizes unlike a real plant took longer: 15 seconds for
  1,000 materials in 30 machines, 27 for 3,000 in 15, and 23 for a row of 3,000 machines that each
  sort 10 materials.

### For the owner to decide
The first four follow README.md and NOTES.md, but give a believable wrong report with exit code 0.

1. **Pounds with a space before the `#` still drop the rest of the line.**

       feed tip -> bales: PET 900 #, glass 100 #
       bin bales wants PET
       limit bales: purity at least 95%

   The glass vanishes, purity is 100%, and the limit is `met`. What was meant is 90%, `MISSED` and
   exit code 4. `900#` is refused for just this harm. Should a `#` directly before a comma be too?
2. **A forgotten `%` can make a limit that any figure meets.** `content of film at most 1`, meant as
   1%, is `met` by a bale that's 10% film. The row does show `100.000%`, but a script sees only the
   exit code. `at most 2` is refused. Should a bin's `at most 1` have to be written `100%`?
3. **A file that's cut short can pass.** The example line, followed by `limit bales: purity at least
   0.99`, exits with 4. It exits with 0 if it's cut after `0`, `0.` or `0.9`, or just before that
   line. Should a last line with no line break get a warning? That would catch all but a cut between
   lines.
4. **Two more ways to get a material that wasn't meant,** beside question 2 above. A spreadsheet's sum
   that's pasted into a feed, as in `PET 9, film 1, Total 10`, halves purity from 90% to 45%, and gives
   two columns headed `Total`. And capitals that are written without their accents, as is usual in
   Greek, make `χαρτί` and `ΧΑΡΤΙ` two materials. Should either be refused?
5. **Two of NOTES.md's rules conflict on one rare comment.** A comment may be in any encoding, but may
   not hold U+0085. In Windows-1251, `В…` has the same bytes as that has in UTF-8. So `bin bales wants
   PET # СОРТ В… уточнить`, saved that way, is refused for a line break that its writer can't see. No
   wrong figure is printed. Should a comment that isn't UTF-8 be spared that check?
