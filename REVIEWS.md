# Reviews

## 2027-01-06, at 8f2fbf6
**No bug found.**

### What was tried, on the built program
- 6,000 random plants against a separate exact model, comparing every cell, verdict, trap and exit
  code. They had up to 9 machines, any of them off, loops that let out 1 part in 10^25, limits met by
  equality, tied machines, 0 to 255 decimals, and names such as `rest`, `limit`, `at` and `--off`.
- The example line cut short at every byte, and 20,000 damaged copies of it. None panicked.
- Decimal commas, thousands separators, odd line breaks and encodings, invisible characters, `#` in
  odd places, the same file twice, and the report piped back in.
- Empty, repeated, dashed and non-UTF-8 names after `--off`; a link, a pipe and a folder as the file;
  and an output that's full or closed.
- README.md's sample reports, and its sizes up to 40,000 machines and a million limits.

### For the owner to decide
Each of these follows README.md and NOTES.md, but could hurt a user.

1. **One word too many or too few turns an outlet into a feed, or a feed into an outlet,** with a
   believable report and exit code 0. Put a line where the dots are:

       feed in -> screen: PET 9
       machine screen
       overs -> bales: PET 0.4
       unders -> residue: rest
       ...
       bin bales wants PET
       bin residue

   | Line that was meant | PET recovery | Line that was typed | Read as | PET recovery |
   |-|-|-|-|-|
   | `back -> screen: PET 0.1` | 44.444% | `feed back -> screen: PET 0.1` | a feed | 40.000% |
   | `feed extra -> screen: PET 0.5` | 40.000% | `extra -> screen: PET 0.5` | an outlet | 80.000% |
   | the same | 40.000% | `Feed -> screen: PET 0.5` | an outlet | 80.000% |

   Only `feed -> ...` is refused. The last two slip through only if the amounts could be fractions,
   as small ones in tonnes can. Should an outlet named `Feed` be refused too, and should feeds have
   to come before the machines?
2. **A material that's misspelled in a feed is a new material.** With `PET 9, PTE 1` and an outlet
   that takes `PET 0.9`, recovery is 90%, though 81% of the real PET is baled. README.md warns of
   this, but says that the extra column shows it, and a look-alike such as `PЕT` with a Cyrillic `Е`
   gives two columns that both read `PET`. Should a material that only feeds mention get a warning?
3. **A trap that's caused by `--off` doesn't say so.** If machine `a` has `out -> bales: PET 0.9` and
   `again -> a: rest`, then `--off a` prints just `PET can never leave the loop of a (it gets there by
   in -> a)`. In a saved log, that reads as a fault of the normal line. Should the refusal name the
   machines that are off, as a report does?
4. **Long fractions make a large line slow,** which README.md's Size doesn't mention. With 40
   materials and 200 machines that each send some back, fractions of 2 digits took 2 seconds, and
   those of 16, as pasted from a spreadsheet, took 103. With 20 materials and 30 machines, 16 digits
   took under half a second. Does any real line come near the larger size?
