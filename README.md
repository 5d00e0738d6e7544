# sortline

Predicts what a recycling sorting line recovers, including material that's sent around again. It
reports the steady flow on every belt, and each bin's purity and recovery. The arithmetic is done in
exact fractions, so a loop that drains very slowly gets the right answer, and one that never drains
is refused.

    stet build -o tmp/sortline
    tmp/sortline examples/containers.line
    tmp/sortline --decimals 6 - < examples/containers.line

The first report begins like this. Tables of the belts, the machines' loads and the balance of each
material follow.

    YIELD
    Bin      Wants  Per hour   Purity  Recovery
    bales    PET       3.870  98.304%   95.117%
    metals   cans      1.425  98.475%   93.535%
    cullet   glass     2.836  97.330%   92.000%
    residue  -         0.869        -         -

**Purity** is how much of the bin is the material that it wants. **Recovery** is how much of that
material's supply ends up there.

## The layout file

    # Amounts are per hour, in any one unit.
    feed infeed -> screen: PET 9, glass 20

    machine screen
      overs  -> bales:   PET 80%, glass 1/10
      again  -> screen:  PET 0.1
      unders -> residue: rest

    bin bales wants PET
    bin residue

- A `feed` says how much of each material arrives, and where. There may be several.
- A `machine` is followed by its outlets. Each has a name, leads to a machine or a bin, and lists
  the fraction of each material that it takes. It takes none of a material that it doesn't list.
- One outlet of a machine may take the `rest` of every material. Without one, each material's
  fractions have to add up to exactly 1.
- A `bin` may name the material that it `wants`.
- A name is one word, and capitals matter. `#` begins a comment.

## Refusals
If a material reaches a loop that it can never leave, there's no report, and each such loop is named:

    $ printf 'feed in -> a: film 1\nmachine a\nout -> b: rest\nmachine b\nout -> a: rest\n' | tmp/sortline -
    sortline: film can never leave the loop of a, b (it gets there by in -> a)

The exit code is 1 for that, 2 for a mistake in the file or the command line, and 3 if the report
can't be written.

## Size
Exact numbers get longer as a line does. With 10 materials and loops all along the line, 200
machines take a third of a second, and 1,000 take 15 seconds. If their belts join machines at
random, 200 take 6 seconds.

## What's proved, checked and tested
**Checked on every run,** exactly, before anything is printed:
- Each feed's belt carries what arrives, each other belt carries its fraction of all that enters its
  machine, and nothing builds up in a machine.
- Material really reaches each loop that's refused, and no outlet takes any of it out.

The solver and the search for loops aren't proved. If an answer of theirs failed its check, the
program would stop with a panic.

**Proved,** for every network of belts:
- No answer skips those checks.
- In a flow that passes, what enters the plant equals what leaves it, for each material.
- A network with such a loop has no steady flow. So none is refused that could have settled, and
  none that traps material gets a report.
- A bin's recovery is what enters it over the material's supply, and is never above 100%.
- The rounding step gives the nearest figure.

**Only tested:** reading the file into networks; that the checks always pass; that a refusal names
every loop, and only the machines in it; that a loop which nothing reaches is shown as empty;
purity; and the report's totals, wording and digits. The tests compare the solver and the whole
command with a plant that's simply left running, and try rows of up to 10,000 machines whose answers
are known.
