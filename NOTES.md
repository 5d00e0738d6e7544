# Notes

## Open questions
SPEC.md doesn't settle these. Each has the answer that the program gives today.

- **Is a loop with no way out an error if nothing reaches it?** No. The spec rejects a layout where
  a material *reaches* such a loop. One that lies behind a fraction of 0, or a feed of 0, is
  accepted, and carries none of that material.
- **Which machines "trap" a material?** Those that it goes round forever. Machines that only lead to
  that loop aren't counted among them.
- **May a machine's fractions add up to nearly 1, as three of 0.333 do?** No. Scaling them would be
  a guess, and in a slow loop the missing part can outweigh the real way out. She can write `1/3`,
  or give one outlet the `rest`.
- **Does every bin have one wanted material?** It has at most one. A bin for residue may have none,
  and then has no purity or recovery.

## Rules that must always hold
1. For each material, what enters the plant equals what leaves it.
2. Every belt carries exactly its fraction of all that enters its machine, including what has come
   round again, however slowly a loop drains.
3. A layout is refused as trapping if, and only if, some material reaches a loop that it can never
   leave. The refusal names the material and that loop's machines.
4. A bin's purity is its wanted material over all that it holds. Its recovery is its wanted material
   over that material's supply. Neither is ever above 100%.
5. A printed figure is the exact answer, rounded once. A trace is never shown as nothing, and
   nearly all is never shown as 100%.
6. A mistake in the file is refused with its line, and never guessed at.
