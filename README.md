# sortline

Predicts what a recycling sorting line recovers, including material that's sent around again. It
reports the steady flow on every belt, and each bin's purity and recovery. The arithmetic is done in
exact fractions, so a loop that drains very slowly gets the right answer, and one that never drains
is refused.

    stet build -o tmp/sortline
    tmp/sortline examples/containers.line
    tmp/sortline --decimals 6 - < examples/containers.line

The first report begins like this. Tables of the belts, the machines' loads and the balance of each
material follow.

    YIELD
    Bin      Wants  Per hour   Purity  Recovery
    bales    PET       3.870  98.304%   95.117%
    metals   cans      1.425  98.475%   93.535%
    cullet   glass     2.836  97.330%   92.000%
    residue  -         0.869        -         -

**Purity** is how much of the bin is the materials that it wants. **Recovery** is how much of their
combined supply ends up there.

## The layout file

    # Amounts are per hour, in any one unit.
    feed infeed -> screen: PET 9, glass 20

    machine screen
      overs  -> bales:   PET 80%, glass 1/10
      again  -> screen:  PET 0.1
      unders -> residue: rest

    bin bales wants PET
    bin residue

- A `feed` says how much of each material arrives, and where. There may be several.
- A `machine` is followed by its outlets. Each has a name, leads to a machine or a bin, and lists
  the fraction of each material that it takes. It takes none of a material that it doesn't list.
- An outlet can't be named `feed`, since that's a feed whose name was forgotten. A feed, a
  machine, a bin or a material can.
- One outlet of a machine may take the `rest` of every material. Without one, each material's
  fractions have to add up to exactly 1.
- A `bin` may list the materials that it `wants`, as in `bin paper wants news, mixed, OCC`.
- A name is one word. Capitals tell feeds, machines, bins and outlets apart, but two materials that
  differ only in capitals, such as `PET` and `pet`, are a mistake.
- A line's first `#` begins a comment if it starts the line or follows a space of any kind, and isn't
  directly followed by a digit from 0 to 9. Otherwise it's a mistake, as in `PET#1`, `PET #1`, `900#`
  and `rest# note`. A name can't hold a `#`.

**Check how the feeds spell each material.** Any other misspelling there, such as `PTE` for `PET`,
can't be known from the file. It becomes a separate material with its own column, and PET's recovery
leaves it out.

## Refusals
If a material reaches a loop that it can never leave, there's no report, and each such loop is named:

    $ printf 'feed in -> a: film 1\nmachine a\nout -> b: rest\nmachine b\nout -> a: rest\n' | tmp/sortline -
    sortline: film can never leave the loop of a, b (it gets there by in -> a)

The exit code is 1 for that, 2 for a mistake in the file or the command line, and 3 if the report
can't be written. If its reader goes away first, as `| head` may, the code is 141.

## Size
Exact numbers get longer as a line does. With 10 materials and loops all along the line, 200
machines take a third of a second, and 1,000 take 15 seconds. If their belts join machines at
random, 200 take 6 seconds. Even with short numbers, the time grows at least as the square of the
size: 40,000 machines in a row, 40,000 outlets on one machine or 20,000 traps take 3 or 4 seconds.

## What's proved, checked and tested
**Checked on every run,** exactly, before anything is printed:
- Each feed's belt carries what arrives, each other belt carries its fraction of all that enters its
  machine, and nothing builds up in a machine.
- Material really reaches each loop that's refused, and no outlet takes any of it out.
- Each machine of that loop leads to every other. So it's one loop, and has no machine that only
  leads into it.

The solver and the search for loops aren't proved. If an answer of theirs failed its check, the
program would stop with a panic.

**Proved,** for every run that doesn't panic:

| About | What's proved | Where the proof stops |
|-|-|-|
| Numbers | A number, a fraction or a percentage is read as just what its digits say. Adding, subtracting, multiplying and dividing are exact at any size. | Lowest terms are only tested. The `big` library's own claims are assumed. |
| The layout | An accepted layout has the stations, belts, materials and wanted materials that its lines give. Each material's network has those stations and belts, with the amounts that are listed, or the rest. Each machine's fractions add up to 1. No two of its materials differ only in capitals, by Unicode's default rules, and no outlet is named `feed`. | Splitting the file into lines, finding their comments, and reading each into its names and lists of numbers, is only tested. So are the materials' order, the Turkish capitals of `i` and `ı`, that a valid layout is accepted, and the line and wording of a mistake. |
| The flow | No answer skips the checks above, and each material's flow is checked against its own network. In a flow that passes, what enters the plant equals what leaves it. | That the checks always pass is only tested. So is that a closed loop which nothing reaches is shown as empty. |
| Traps | Given those checks, a layout is refused as trapping if, and only if, it traps a material, and the refusal lists every such material. A network with a trap has no steady flow, so none is refused that could have settled. | If one material has several traps, that all of them are listed is only tested. So are the message and the exit code. |
| Yields | The amounts on a belt and into a machine or a bin, and the totals in and out, are those of the checked flow. Purity is a bin's wanted material over all that it holds, and is 100% only if it holds nothing else. Recovery is that material over its supply. Neither is ever above 100%. For a bin that wants a material, purity is missing only if the bin is empty, and recovery only if there's no supply. | Which figure goes in which cell of the report, and which are added up for a Total, is only tested. |
| Figures | A figure reads back as the exact value, rounded once to the nearest, or is marked `<` or `>`. A trace is never written as nothing, and nearly all is never written as 100%. | Lining them up in columns and printing them is only tested. |

**The tests** compare every cell of the report, and every trap that's named, with an exact model that
shares no code with the program (src/model.tests). Its plants have two materials, two feeds, three
machines and three bins, in any order. Other tests compare the solver with a plant that's simply
left running, and try plants whose answers are known, with up to 12 materials or 10,000 machines.
The reader is tested on every kind of line break, on a `#` at every position of a line, and on names
that are typed in several ways or with other capitals.
