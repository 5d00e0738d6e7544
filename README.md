# sortline

sortline is a command that predicts what a recycling sorting line recovers, so that you can try a
layout before you move any machinery. You describe what arrives and how each machine splits it. It
reports the steady flow on every belt and each bin's purity and recovery, counting material that's
sent around again. It can also judge those against your buyers' terms and your machines' ratings.
The arithmetic is done in exact fractions, so a loop that drains very slowly gets the right answer,
and one that never drains is refused.

## A first run
Save this layout as `plant.line`. Its screen bales most of the PET, and sends a tenth round again.

    # Amounts are per hour, in any one unit.
    feed infeed -> screen: PET 9, glass 20

    machine screen
      overs  -> bales:   PET 80%, glass 1/10
      again  -> screen:  PET 0.1
      unders -> residue: rest

    bin bales wants PET
    bin residue

Then build the program, and give it the file:

    stet build -o tmp/sortline
    tmp/sortline plant.line

The report begins like this. Tables of the belts, the machines' loads and the balance of each
material follow.

    YIELD
    Bin      Wants  Per hour   Purity  Recovery
    bales    PET      10.000  80.000%   88.889%
    residue  -        19.000        -         -

**Purity** is how much of the bin is the materials that it wants. **Recovery** is how much of their
combined supply ends up there. A bin that wants nothing has neither.

Figures have three decimals, unless you ask for another number, as in `--decimals 6`. If the file is
`-`, the layout is read from standard input. There's a larger layout in examples/containers.line.

## The layout file
- A `feed` says how much of each material arrives, and where. There may be several.
- A `machine` is followed by its outlets. Each has a name, leads to a machine or a bin, and lists
  the fraction of each material that it takes, as in `0.25`, `25%` or `1/4`. It takes none of a
  material that it doesn't list.
- One outlet of a machine may take the `rest` of every material. Without one, each material's
  fractions have to add up to exactly 1, so three of `0.333` are refused.
- A `bin` may list the materials that it `wants`, as in `bin paper wants news, mixed, OCC`.
- A `limit` states a buyer's term or a machine's rating. See Limits, below.
- A name is one word. Capitals tell feeds, machines, bins and outlets apart.
- A comment begins with `#`, and runs to the end of the line.

### Slips that are refused
- Two materials can't differ only in capitals, as `PET` and `pet` do.
- A material can't be named `Total`, in any capitals and even with an amount of 0, since that looks
  like a spreadsheet's sum. Other words, such as `Totals` and `Sum`, are materials, so leave such a
  row out when you paste. A feed, a machine, an outlet or a bin can be named `Total`.
- An outlet can't be named `feed`, since that's a feed whose name was forgotten. A feed, a
  machine, a bin or a material can.
- A line's first `#` begins a comment if it starts the line or follows a space of any kind, and isn't
  directly followed by a digit from 0 to 9. Otherwise it's a mistake, as in `PET#1`, `PET #1`, `900#`
  and `rest# note`. A name can't hold a `#`.

### Slips that give a wrong report
**Write amounts with no unit.** A `#` for pounds that follows a space begins a comment, and the rest
of the line is dropped. So `PET 900 #, glass 100 #` has no glass, and shows 100% purity where 90% was
meant. Write `PET 900, glass 100`.

**Check how the feeds spell each material.** A misspelling there, such as `PTE` for `PET`, can't be
known from the file. It becomes a separate material with its own column, and PET's recovery leaves
it out. If the wrong letter is a look-alike, such as a Cyrillic `Е`, both columns read `PET`.

**Begin each feed with `feed`, in small letters.** Only that word tells a feed from an outlet. Under
a machine, `extra -> screen: PET 0.5` and `Feed -> screen: PET 0.5` are both read as outlets, since
their amounts could be fractions. In the same way, `feed` before an outlet's name makes it a feed.

## Limits
A limit is `limit NAME: MEASURE at least NUMBER`, or the same with `at most`. It may stand anywhere,
even among a machine's outlets. Each is judged alone, so they may repeat or contradict each other.

| On | Measure | What it is |
|-|-|-|
| a bin that wants something | `purity`, `recovery` | its figure in YIELD |
| any bin | `content of film, trash` | those materials' share of all that it holds |
| any bin | `recovery of film, trash` | the share of their combined supply that ends there |
| a machine | `load` | all that enters it per hour, counting every pass |
| a machine | `load of film, trash` | the same, of just those materials |

A bin's number has to end in `%`, be written with a `/`, or be zero, as in `0.5%`, `1/20` and `0`. So
`1`, `0.5` and `95` are mistakes, since a `%` may have been forgotten. A machine's number is written
like a feed's amount, and a load takes only `at most`. Add these lines to `plant.line`:

    limit bales: purity at least 80%
    limit residue: content of PET at most 1/20
    limit screen: load at most 40

Its report then ends like this, and the exit code is 4, since a limit is missed.

    LIMITS
    Verdict  Name     Measure         Must be     Limit   Actual
    met      bales    purity          at least  80.000%  80.000%
    MISSED   residue  content of PET  at most    5.000%   5.263%
    met      screen   load            at most    40.000   30.000

    Highest feed: 38.666 per hour, set by screen

Exact values decide a verdict, and equality meets a limit, so a missed row's figures may look equal.
A figure that doesn't exist, such as an empty bin's content, is `-`, and its limit is missed.

The **highest feed** is shown if any limit is on a load. It's the greatest total supply that meets
every load limit, with all the feeds scaled by one factor. Bins' limits play no part. It's rounded
down, so that it's safe to run at. Machines that tie are all named, and if every limited load is 0,
it's `no limit`.

## Switching a machine off
`--off NAME` shows the line with that machine switched off, and may be given several times. A machine
that's off sorts nothing: all that enters it leaves by the outlet that takes the `rest`, and its other
outlets carry 0. It still has a load. Every figure and verdict, and the highest feed, is for the line
as it then runs. The report begins by naming those machines, in the order of the file:

    $ tmp/sortline --off eddy --off optical examples/containers.line
    Switched off: eddy, optical

    YIELD
    Bin      Wants  Per hour   Purity  Recovery
    bales    PET           0        -        0%

It's a mistake if NAME is unknown, is a feed or a bin, or is a machine with no `rest` outlet. If
switching machines off leaves a material in a loop with no way out, that's refused like any other.
Every refusal for a trap begins with the machines that are off, whether or not they caused it:

    sortline: Switched off: eddy, optical

## Refusals
If a material reaches a loop that it can never leave, there's no report, and each such loop is named:

    $ printf 'feed in -> a: film 1\nmachine a\nout -> b: rest\nmachine b\nout -> a: rest\n' | tmp/sortline -
    sortline: film can never leave the loop of a, b (it gets there by in -> a)

The exit code is 1 for that, 2 for a mistake in the file or the command line, and 3 if the report
can't be written. If its reader goes away first, as `| head` may, the code is 141. Each of these
comes before the 4 for a missed limit.

## Size
Exact numbers get longer as a line does. With 10 materials and loops all along the line, 200
machines take a third of a second, and 1,000 take 15 seconds. If their belts join machines at
random, 200 take 6 seconds. Even with short numbers, the time grows at least as the square of the
number of machines: 40,000 in a row, or 20,000 traps, take 3 or 4 seconds.

Long fractions slow a large line, so round those that you paste from a spreadsheet. With 10 materials
and 200 machines that each send some back, fractions of 2 digits take 0.2 seconds, and those of 16
digits take 4.5 seconds.

A million limits on a small line take 2 seconds. Each limit on a purity, a content or a whole load
adds up every material, so with 100,000 materials, 200 of those take 5 seconds.

## What's proved, checked and tested
### Checked on every run
The program checks these exactly, before it prints anything:
- Each feed's belt carries what arrives, each other belt carries its fraction of all that enters its
  machine, and nothing builds up in a machine.
- Material really reaches each loop that's refused, and no outlet takes any of it out.
- Each machine of that loop leads to every other. So it's one loop, and has no machine that only
  leads into it.

If an answer failed its check, the program would stop with a panic, and print no report.

### Proved
These hold for every run that doesn't panic. The proofs take the `big` library's arithmetic on trust.
- **Numbers.** A number, a fraction or a percentage is read as just what its digits say. Arithmetic
  is exact at any size. A bin's limit is read only if it's zero, or its number has a `%` or a `/`.
- **The layout.** An accepted layout has just the feeds, machines, outlets, bins, wants and limits
  that were read from its lines. Each material is run with its own amounts and fractions, whatever
  the wants and limits are. Each machine's fractions add up to 1, and each limit is on a machine or
  a bin that has its measure. No outlet is named `feed`, and no two materials differ only in capitals,
  by Unicode's default rules. No material is named `Total`, in any capitals, so only the
  last column of a table of materials has that heading.
- **The flow.** No flow skips the checks above. For each material, what enters the plant equals what
  leaves it.
- **Traps.** Given the checks above, a layout is refused as trapping if, and only if, it traps a
  material, and such a layout could never have settled. Every trapped material is listed, with a loop
  that traps it.
- **Machines that are off.** Just the machines that `--off` names are off. Only a machine with a
  `rest` outlet can be off, and any such machine can. All that enters it leaves by that outlet. Every
  other machine keeps its own fractions, and the feeds, wants and limits don't change.
- **Yields.** The amounts on belts, into machines and bins, and in and out of the plant are those of
  the checked flow. Purity, content and recovery are as defined above, and never over 100%. Purity
  is 100% only if the bin holds nothing else. For a bin that wants something, purity is missing only
  if it's empty, and recovery only if none of what it wants is supplied.
- **Limits.** A limit is met if, and only if, its exact figure exists and satisfies it. Once a layout
  has been run, exit code 0 means that all its limits are met, and 4 that one isn't.
- **The highest feed.** If loads grow in proportion to the supply, every load limit is met at the
  highest feed, and one is missed at anything above it. The machines that set it are just those
  that it fills to a limit, once each and in order. There's no limit if, and only if, every limited
  load is 0.
- **Rounding.** A figure is its exact value, rounded once. A trace is never written as nothing, and
  nearly all is never written as 100%.

### Only tested
- **Reading the file.** Tests cover finding its lines and comments, picking out each line's words and
  numbers, and accepting every valid layout. They also cover matching names that are typed in
  different ways (after `--off` too), and the capitals of Turkish `ı` and `İ`.
- **The flow and traps.** Working out the flows and searching for loops aren't proved, so only tests
  show that their answers pass the checks. They also show that a closed loop which nothing reaches
  is empty, and that all of a trapped material's loops are listed.
- **The highest feed.** Tests show that loads do grow in proportion to the supply, and that it's
  today's whole supply that is scaled.
- **Putting the report together.** Tests cover which figure, verdict or name goes where, the Total
  column, the order of the materials, and the `Switched off` and `Highest feed` lines. They also
  cover each figure's choice of rounding: `--decimals` places, and downward for the highest feed.
- **Refusals.** Tests cover their wording and line numbers, which of several mistakes is reported, the
  `Switched off` line before a trap, and every exit code but 0 and 4. They also show that a wrong
  name after `--off` stops the run.

## Where the tests are
`stet prove` proves the claims, and `stet test --scripts` runs all of these.
- src/main.tests tries the command line. src/command/ runs the whole command too, with a file for
  each kind of rule, such as traps.tests. The whole reports that it expects are in its reports/.
- src/command/exact_model.tests compares every cell of the report, and every trap that's named, with
  a model that shares no code with the program (src/model.tests). Its plants have two materials, two
  feeds, three machines, three bins and limits of every kind, in any order, with any of the machines
  off. batch_model.tests, beside it, follows a batch through a plant without solving anything.
- A module's own tests are beside it. The solver's compare it with a plant that's simply left running.
  The reader's try every kind of line break, comments that aren't UTF-8, a `#` at every position of
  a line, and names that are typed in several ways or with other capitals.
- The scripts in test/ run the built program, on plants whose answers are known, with up to 100,000
  materials or 10,000 machines.
