# sortline

Predicts what a recycling sorting line recovers, including material that's sent around again. It
reports the steady flow on every belt, and each bin's purity and recovery, and judges them against
your buyers' terms and your machines' ratings. The arithmetic is done in exact fractions, so a loop
that drains very slowly gets the right answer, and one that never drains is refused.

    stet build -o tmp/sortline
    tmp/sortline examples/containers.line
    tmp/sortline --decimals 6 - < examples/containers.line
    tmp/sortline --off eddy --off optical examples/containers.line

The first report begins like this. Tables of the belts, the machines' loads and the balance of each
material follow.

    YIELD
    Bin      Wants  Per hour   Purity  Recovery
    bales    PET       3.870  98.304%   95.117%
    metals   cans      1.425  98.475%   93.535%
    cullet   glass     2.836  97.330%   92.000%
    residue  -         0.869        -         -

**Purity** is how much of the bin is the materials that it wants. **Recovery** is how much of their
combined supply ends up there.

## The layout file

    # Amounts are per hour, in any one unit.
    feed infeed -> screen: PET 9, glass 20

    machine screen
      overs  -> bales:   PET 80%, glass 1/10
      again  -> screen:  PET 0.1
      unders -> residue: rest

    bin bales wants PET
    bin residue

- A `feed` says how much of each material arrives, and where. There may be several.
- A `machine` is followed by its outlets. Each has a name, leads to a machine or a bin, and lists
  the fraction of each material that it takes. It takes none of a material that it doesn't list.
- An outlet can't be named `feed`, since that's a feed whose name was forgotten. A feed, a
  machine, a bin or a material can.
- One outlet of a machine may take the `rest` of every material. Without one, each material's
  fractions have to add up to exactly 1.
- A `bin` may list the materials that it `wants`, as in `bin paper wants news, mixed, OCC`.
- A `limit` states a buyer's term or a machine's rating. See Limits, below.
- A name is one word. Capitals tell feeds, machines, bins and outlets apart, but two materials that
  differ only in capitals, such as `PET` and `pet`, are a mistake.
- A material can't be named `Total`, in any capitals and even with an amount of 0, since that looks
  like a spreadsheet's sum. Other words, such as `Totals` and `Sum`, are materials, so leave such a
  row out when you paste. A feed, a machine, an outlet or a bin can be named `Total`.
- A line's first `#` begins a comment if it starts the line or follows a space of any kind, and isn't
  directly followed by a digit from 0 to 9. Otherwise it's a mistake, as in `PET#1`, `PET #1`, `900#`
  and `rest# note`. A name can't hold a `#`.

**Write amounts with no unit.** A `#` for pounds that follows a space begins a comment, and the rest
of the line is dropped. So `PET 900 #, glass 100 #` has no glass, and shows 100% purity where 90% was
meant. Write `PET 900, glass 100`.

**Check how the feeds spell each material.** Any other misspelling there, such as `PTE` for `PET`,
can't be known from the file. It becomes a separate material with its own column, and PET's recovery
leaves it out.

## Limits
A limit is `limit NAME: MEASURE at least NUMBER`, or the same with `at most`. It may stand anywhere,
even among a machine's outlets. Each is judged alone, so they may repeat or contradict each other.

| On | Measure | What it is |
|-|-|-|
| a bin that wants something | `purity`, `recovery` | its figure in YIELD |
| any bin | `content of film, trash` | those materials' share of all that it holds |
| any bin | `recovery of film, trash` | the share of their combined supply that ends there |
| a machine | `load` | all that enters it per hour, counting every pass |
| a machine | `load of film, trash` | the same, of just those materials |

A bin's number has to end in `%`, be written with a `/`, or be zero, as in `0.5%`, `1/20` and `0`. So
`1`, `0.5` and `95` are mistakes, since a `%` may have been forgotten. A machine's number is written
like a feed's amount, and a load takes only `at most`. Add these lines to the layout above:

    limit bales: purity at least 80%
    limit residue: content of PET at most 1/20
    limit screen: load at most 40

Its report then ends like this, and the exit code is 4, since a limit is missed.

    LIMITS
    Verdict  Name     Measure         Must be     Limit   Actual
    met      bales    purity          at least  80.000%  80.000%
    MISSED   residue  content of PET  at most    5.000%   5.263%
    met      screen   load            at most    40.000   30.000

    Highest feed: 38.666 per hour, set by screen

Exact values decide a verdict, and equality meets a limit, so a missed row's figures may look equal.
A figure that doesn't exist, such as an empty bin's content, is `-`, and its limit is missed.

The **highest feed** is shown if any limit is on a load. It's the greatest total supply that meets
every load limit, with all the feeds scaled by one factor. Bins' limits play no part. It's rounded
down, so that it's safe to run at. Machines that tie are all named, and if every limited load is 0,
it's `no limit`.

## Switching a machine off
`--off NAME` shows the line with that machine switched off, and may be given several times. A machine
that's off sorts nothing: all that enters it leaves by the outlet that takes the `rest`, and its other
outlets carry 0. It still has a load. Every figure and verdict, and the highest feed, is for the line
as it then runs. The report begins by naming those machines, in the order of the file:

    Switched off: eddy, optical

    YIELD
    Bin      Wants  Per hour   Purity  Recovery
    bales    PET           0        -        0%

It's a mistake if NAME is unknown, is a feed or a bin, or is a machine with no `rest` outlet. If
switching machines off leaves a material in a loop with no way out, that's refused like any other.
Every refusal for a trap begins with the machines that are off, whether or not they caused it:

    sortline: Switched off: eddy, optical

## Refusals
If a material reaches a loop that it can never leave, there's no report, and each such loop is named:

    $ printf 'feed in -> a: film 1\nmachine a\nout -> b: rest\nmachine b\nout -> a: rest\n' | tmp/sortline -
    sortline: film can never leave the loop of a, b (it gets there by in -> a)

The exit code is 1 for that, 2 for a mistake in the file or the command line, and 3 if the report
can't be written. If its reader goes away first, as `| head` may, the code is 141. Each of these
comes before the 4 for a missed limit.

## Size
Exact numbers get longer as a line does. With 10 materials and loops all along the line, 200
machines take a third of a second, and 1,000 take 15 seconds. If their belts join machines at
random, 200 take 6 seconds. Even with short numbers, the time grows at least as the square of the
size: 40,000 machines in a row, 40,000 outlets on one machine or 20,000 traps take 3 or 4 seconds.
A million limits on a small line take 2 seconds. Each limit on a purity, a content or a whole load
adds up every material, so with 100,000 materials, 200 of those take 5 seconds.

## What's proved, checked and tested
**Checked on every run,** exactly, before anything is printed:
- Each feed's belt carries what arrives, each other belt carries its fraction of all that enters its
  machine, and nothing builds up in a machine.
- Material really reaches each loop that's refused, and no outlet takes any of it out.
- Each machine of that loop leads to every other. So it's one loop, and has no machine that only
  leads into it.

Working out the flows and searching for loops aren't proved. If an answer failed its check, the
program would stop with a panic, and print no report. That this never happens is only tested.

**Proved,** for every run that doesn't panic. The proofs take the `big` library's arithmetic on trust.
- **Numbers.** A number, a fraction or a percentage is read as just what its digits say. Arithmetic
  is exact at any size. A bin's limit is read only if it's zero, or its number has a `%` or a `/`.
- **The layout.** An accepted layout has just the feeds, machines, outlets, bins, wants and limits
  that were read from its lines. Each material is run with its own amounts and fractions, whatever
  the wants and limits are. Each machine's fractions add up to 1, and each limit is on a machine or
  a bin that has its measure. No outlet is named `feed`, and no two materials differ only in capitals
  (Turkish `ı` and `İ` are only tested). No material is named `Total`, in any capitals, so only the
  last column of a table of materials has that heading.
- **The flow.** No flow skips the checks above. For each material, what enters the plant equals what
  leaves it. That a closed loop which nothing reaches is shown as empty is only tested.
- **Traps.** Given the checks above, a layout is refused as trapping if, and only if, it traps a
  material, and such a layout could never have settled. Every trapped material is listed, with a loop
  that traps it. That all of its loops are listed is only tested.
- **Machines that are off.** Just the machines that `--off` names are off. Only a machine with a
  `rest` outlet can be off, and any such machine can. All that enters it leaves by that outlet. Every
  other machine keeps its own fractions, and the feeds, wants and limits don't change. That a wrong
  name stops the run is only tested.
- **Yields.** The amounts on belts, into machines and bins, and in and out of the plant are those of
  the checked flow. Purity, content and recovery are as defined above, and never over 100%. Purity
  is 100% only if the bin holds nothing else. For a bin that wants something, purity is missing only
  if it's empty, and recovery only if none of what it wants is supplied.
- **Limits.** A limit is met if, and only if, its exact figure exists and satisfies it. Once a layout
  has been run, exit code 0 means that all its limits are met, and 4 that one isn't.
- **The highest feed.** If loads grow in proportion to the supply, every load limit is met at the
  highest feed, and one is missed at anything above it. The machines that set it are just those
  that it fills to a limit, once each and in order. There's no limit if, and only if, every limited
  load is 0. That loads do grow in proportion is only tested, and so is adding up today's supply.
- **Rounding.** A figure is its exact value, rounded once. A trace is never written as nothing, and
  nearly all is never written as 100%.

**Only tested,** for all of those rules:
- **Reading the file:** finding its lines and comments, picking out each line's words and numbers,
  matching names that are typed in different ways (after `--off` too), and accepting every valid
  layout.
- **Putting the report together:** which figure, verdict or name goes where, the Total column, the
  order of the materials, and the `Switched off` and `Highest feed` lines. So is choosing the right
  rounding for each figure: `--decimals` places, and downward for the highest feed.
- **Refusals:** their wording and line numbers, the `Switched off` line before a trap, and every exit
  code but 0 and 4.

**The tests** compare every cell of the report, and every trap that's named, with an exact model that
shares no code with the program (src/model.tests). Its plants have two materials, two feeds, three
machines, three bins and limits of every kind, in any order, with any of the machines off. Other tests
compare the solver with a plant that's simply left running, and try plants whose answers are known,
with up to 100,000 materials or 10,000 machines.
The reader is tested on every kind of line break, on comments that aren't UTF-8, on a `#` at every
position of a line, and on names that are typed in several ways or with other capitals.
