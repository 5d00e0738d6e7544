# Notes

## Rules that must always hold
1. For each material, what enters the plant equals what leaves it.
2. Every belt carries exactly its fraction of all that enters its machine, including what has come
   round again, however slowly a loop drains.
3. A layout is refused as trapping if, and only if, some material reaches a loop that it can never
   leave. The refusal names the material and that loop's machines, but none that just lead to it.
4. A bin's purity is the sum of its wanted materials over all that it holds. Its recovery is that sum
   over their combined supply. Neither is ever above 100%.
5. A printed figure is the exact answer, rounded once, so a total may differ in its last place from
   the sum of the printed figures. A half goes up, but the highest feed is rounded down. A trace is
   never shown as nothing, but as `<0.001`, and nearly all is never 100%, but `>99.999%`.
6. A mistake in the file is refused with its line, and never guessed at. Only one is reported.
7. No part of a line is dropped as a comment unless its `#` begins one, by the rule in README.md.
8. No material's name is the same as another's, or as the heading `Total`, if capitals are ignored. So
   no table has two columns headed `Total`. That covers accented letters, and names that share their
   capitals: `weißglas` and `weissglas`, `ﬁ` and `fi`, or any two of `i`, `ı`, `I` and `İ`. Such a
   name is refused at the first feed that lists it, and any earlier spelling is named too.
9. A line that begins with the word `feed` is a feed or a mistake, and never an outlet.
10. A limit is `met` if, and only if, its exact figure exists and satisfies it, whatever `--decimals`
    is. Exit code 0 means that all are met.
11. Scaled to the highest feed, the line meets every load limit. Scaled to anything above its exact
    value, it misses one.
12. Limits and wants never change a flow.
13. A machine that's off sends all that enters it down its `rest` outlet, and every other machine
    splits by its own fractions. The rules above are about the line as it then runs.
14. A report or a trap's refusal begins by naming the machines that are off if, and only if, any
    are.
15. No bin is judged against a limit, other than zero, that has neither a `%` nor a `/`.

## Other rules
- A machine, a bin or a closed loop that a material doesn't reach is accepted, and carries none of it.
  It may have no belt leading to it, or be behind a fraction of 0 or a feed of 0.
- The materials after `wants` or `of` are parted by commas, with or without spaces. One that's listed
  twice is a mistake in either list, and so is a comma at the end.
- A line such as `limit -> a: rest` is an outlet named `limit`.
- A limit on a load of 0 never sets the highest feed, even if it's `at most 0`.
- The file is checked as it's written, before any name after `--off`. So a mistake in a machine's
  fractions is refused even if it's off. Of several wrong names, the first that's given is reported.
- Each `--off` takes the next argument as one name, even if it starts with a dash. It's matched like a
  name in the file: capitals count, but invisible characters and how an accent was typed don't.
- `--decimals` is from 0 to 255.
- An empty bin has no purity, and materials with no supply between them have no recovery. Both are
  shown as `-`.
- A number is written as `12`, `0.25`, `.25`, `12.` or `1/3`, with any number of digits, and with no
  sign or exponent. Only an outlet's fraction or a bin's limit may end in `%`, and neither may be
  above 100%.
- A line ends at LF or CR LF. Any other line break (a lone CR, VT, FF, U+0085, U+2028 or U+2029) is
  a mistake if the line has text on both sides of it, even in a comment.
- A comment may be in any encoding. The rest of the file is UTF-8. In a line's comment that, taken
  whole, isn't valid UTF-8, bytes that would spell U+0085, U+2028 or U+2029 are text, not breaks.
- A layout needs a feed. A material exists only if a feed lists it, even if with an amount of 0.
- A machine has to split every material, even one that never reaches it.
- Feeds, machines and bins may come in any order, and no two may share a name. Nor may two outlets
  of one machine. A name has no space, comma, colon, `#`, `->` or control character.
- Names that differ only in how an accent was typed, or in invisible characters such as a zero-width
  space, are the same name. It's printed in Unicode's composed form (NFC), without those characters.
- The report's rows and materials are in the order of the file.
