# sortline

Predicts what a recycling sorting line recovers, including material that's sent around again. It
reports the steady flow on every belt, and each bin's purity and recovery, and judges them against
your buyers' terms and your machines' ratings. The arithmetic is done in exact fractions, so a loop
that drains very slowly gets the right answer, and one that never drains is refused.

    stet build -o tmp/sortline
    tmp/sortline examples/containers.line
    tmp/sortline --decimals 6 - < examples/containers.line
    tmp/sortline --off eddy --off optical examples/containers.line

The first report begins like this. Tables of the belts, the machines' loads and the balance of each
material follow.

    YIELD
    Bin      Wants  Per hour   Purity  Recovery
    bales    PET       3.870  98.304%   95.117%
    metals   cans      1.425  98.475%   93.535%
    cullet   glass     2.836  97.330%   92.000%
    residue  -         0.869        -         -

**Purity** is how much of the bin is the materials that it wants. **Recovery** is how much of their
combined supply ends up there.

## The layout file

    # Amounts are per hour, in any one unit.
    feed infeed -> screen: PET 9, glass 20

    machine screen
      overs  -> bales:   PET 80%, glass 1/10
      again  -> screen:  PET 0.1
      unders -> residue: rest

    bin bales wants PET
    bin residue

- A `feed` says how much of each material arrives, and where. There may be several.
- A `machine` is followed by its outlets. Each has a name, leads to a machine or a bin, and lists
  the fraction of each material that it takes. It takes none of a material that it doesn't list.
- An outlet can't be named `feed`, since that's a feed whose name was forgotten. A feed, a
  machine, a bin or a material can.
- One outlet of a machine may take the `rest` of every material. Without one, each material's
  fractions have to add up to exactly 1.
- A `bin` may list the materials that it `wants`, as in `bin paper wants news, mixed, OCC`.
- A `limit` states a buyer's term or a machine's rating. See Limits, below.
- A name is one word. Capitals tell feeds, machines, bins and outlets apart, but two materials that
  differ only in capitals, such as `PET` and `pet`, are a mistake.
- A line's first `#` begins a comment if it starts the line or follows a space of any kind, and isn't
  directly followed by a digit from 0 to 9. Otherwise it's a mistake, as in `PET#1`, `PET #1`, `900#`
  and `rest# note`. A name can't hold a `#`.

**Check how the feeds spell each material.** Any other misspelling there, such as `PTE` for `PET`,
can't be known from the file. It becomes a separate material with its own column, and PET's recovery
leaves it out.

## Limits
A limit is `limit NAME: MEASURE at least NUMBER`, or the same with `at most`. It may stand anywhere,
even among a machine's outlets. Each is judged alone, so they may repeat or contradict each other.

| On | Measure | What it is |
|-|-|-|
| a bin that wants something | `purity`, `recovery` | its figure in YIELD |
| any bin | `content of film, trash` | those materials' share of all that it holds |
| any bin | `recovery of film, trash` | the share of their combined supply that ends there |
| a machine | `load` | all that enters it per hour, counting every pass |
| a machine | `load of film, trash` | the same, of just those materials |

A bin's number is written like an outlet's fraction, and a machine's like a feed's amount. A load
takes only `at most`. Add these lines to the layout above:

    limit bales: purity at least 80%
    limit residue: content of PET at most 1/20
    limit screen: load at most 40

Its report then ends like this, and the exit code is 4, since a limit is missed.

    LIMITS
    Verdict  Name     Measure         Must be     Limit   Actual
    met      bales    purity          at least  80.000%  80.000%
    MISSED   residue  content of PET  at most    5.000%   5.263%
    met      screen   load            at most    40.000   30.000

    Highest feed: 38.666 per hour, set by screen

Exact values decide a verdict, and equality meets a limit, so a missed row's figures may look equal.
A figure that doesn't exist, such as an empty bin's content, is `-`, and its limit is missed.

The **highest feed** is shown if any limit is on a load. It's the greatest total supply that meets
every load limit, with all the feeds scaled by one factor. Bins' limits play no part. It's rounded
down, so that it's safe to run at. Machines that tie are all named, and if every limited load is 0,
it's `no limit`.

## Switching a machine off
`--off NAME` shows the line with that machine switched off, and may be given several times. A machine
that's off sorts nothing: all that enters it leaves by the outlet that takes the `rest`, and its other
outlets carry 0. It still has a load. Every figure and verdict, and the highest feed, is for the line
as it then runs. The report begins by naming those machines, in the order of the file:

    Switched off: eddy, optical

    YIELD
    Bin      Wants  Per hour   Purity  Recovery
    bales    PET           0        -        0%

It's a mistake if NAME is unknown, is a feed or a bin, or is a machine with no `rest` outlet. If
switching machines off leaves a material in a loop with no way out, that's refused like any other.

## Refusals
If a material reaches a loop that it can never leave, there's no report, and each such loop is named:

    $ printf 'feed in -> a: film 1\nmachine a\nout -> b: rest\nmachine b\nout -> a: rest\n' | tmp/sortline -
    sortline: film can never leave the loop of a, b (it gets there by in -> a)

The exit code is 1 for that, 2 for a mistake in the file or the command line, and 3 if the report
can't be written. If its reader goes away first, as `| head` may, the code is 141. Each of these
comes before the 4 for a missed limit.

## Size
Exact numbers get longer as a line does. With 10 materials and loops all along the line, 200
machines take a third of a second, and 1,000 take 15 seconds. If their belts join machines at
random, 200 take 6 seconds. Even with short numbers, the time grows at least as the square of the
size: 40,000 machines in a row, 40,000 outlets on one machine or 20,000 traps take 3 or 4 seconds.
A million limits on a small line take 2 seconds. Each limit on a purity, a content or a whole load
adds up every material, so with 100,000 materials, 200 of those take 5 seconds.

## What's proved, checked and tested
**Checked on every run,** exactly, before anything is printed:
- Each feed's belt carries what arrives, each other belt carries its fraction of all that enters its
  machine, and nothing builds up in a machine.
- Material really reaches each loop that's refused, and no outlet takes any of it out.
- Each machine of that loop leads to every other. So it's one loop, and has no machine that only
  leads into it.

The solver and the search for loops aren't proved. If an answer of theirs failed its check, the
program would stop with a panic.

**Proved,** for every run that doesn't panic:

| About | What's proved | Where the proof stops |
|-|-|-|
| Numbers | A number, a fraction or a percentage is read as just what its digits say. Adding, subtracting, multiplying and dividing are exact at any size. | Lowest terms are only tested. The `big` library's own claims are assumed. |
| The layout | An accepted layout has the stations, belts, materials, wanted materials and limits that its lines give, and each limit is on a machine or a bin that has its measure. Each material's network has those stations and belts, with the amounts that are listed, or the rest, whatever the wants and limits are (for a machine that's off, see below). Each machine's fractions add up to 1. No two of its materials differ only in capitals, by Unicode's default rules, and no outlet is named `feed`. | Splitting the file into lines, finding their comments, and reading each into its names, lists, measure and direction, is only tested. So are the materials' order, the Turkish capitals of `i` and `ı`, that a valid layout is accepted, and the line and wording of a mistake. |
| The flow | No answer skips the checks above, and each material's flow is checked against its own network. In a flow that passes, what enters the plant equals what leaves it. | That the checks always pass is only tested. So is that a closed loop which nothing reaches is shown as empty. |
| Machines that are off | The line that's run has just the machines off that `--off` names. Names are accepted if, and only if, each is a machine with a `rest` outlet. All that enters a machine that's off leaves by that outlet, and nothing by any other. Every other machine keeps its own fractions, and the feeds, wants and limits don't change. | Matching a name that's typed in another way is only tested. So are the `Switched off` line, and a refusal's message and exit code. |
| Traps | Given those checks, a layout is refused as trapping if, and only if, it traps a material, and the refusal lists every such material. A network with a trap has no steady flow, so none is refused that could have settled. | If one material has several traps, that all of them are listed is only tested. So are the message and the exit code. |
| Yields | The amounts on a belt and into a machine or a bin, and the totals in and out, are those of the checked flow. Purity, or content, is the sum of the listed materials over all that the bin holds, and is 100% only if it holds nothing else. Recovery is that sum over their combined supply. Neither is ever above 100%. For a bin that wants something, purity is missing only if the bin is empty, and recovery only if that supply is 0. | Which figure goes in which cell of the report, and which are added up for a Total, is only tested. |
| Limits | A limit is judged as met if, and only if, its exact figure exists and satisfies it. Once a layout has been run, exit code 0 means that all its limits are met, and 4 that one isn't. | The rows of LIMITS, including the word that's printed for a verdict, are only tested. So are the other exit codes. |
| The highest feed | With each load scaled in proportion to the supply, every load limit is met at the highest feed, and one is missed at anything above it. Just the machines that are then at a limit on a load above 0 are named, once each and in order. There's no limit if, and only if, every limited load is 0. | That loads really scale with the feeds is only tested, by running a line again at its highest feed and just above. So are adding up today's supply, and when and how the line is printed. |
| Figures | A figure reads back as the exact value, rounded once to the nearest (or down, for the highest feed), or is marked `<` or `>`. A trace is never written as nothing, and nearly all is never written as 100%. | Lining them up in columns and printing them is only tested. |

**The tests** compare every cell of the report, and every trap that's named, with an exact model that
shares no code with the program (src/model.tests). Its plants have two materials, two feeds, three
machines, three bins and limits of every kind, in any order, with any of the machines off. Other tests
compare the solver with a plant that's simply left running, and try plants whose answers are known,
with up to 100,000 materials or 10,000 machines.
The reader is tested on every kind of line break, on a `#` at every position of a line, and on names
that are typed in several ways or with other capitals.
