# Levitating Crumb Ballet

Crumbs can hang in a field of ultrasound, and `crumbs` tells you whether they'd stay up through a
dance. You write a path for each dancer. It works out the phases for a simulated array of
transducers, flies a crumb in each of the resulting traps, and reports who fell and when. It can also
[replay](#saving-replaying-and-tracing) a performance, and [slow a dance until it holds](#rehearsing).

Much of the program is [proved](#proved), and the rest is [only tested](#only-tested). Nothing proves
that a dance will stay up, so you have to perform it to find out.

## Writing and performing a dance

Build the program with `stet build -o tmp/crumbs`, and run the examples from the project's top folder.

A dance is written in a text file, which is its *choreography*. `perform` flies it.

    $ cat dances/solo.dance
    # Each dancer's moves follow its name, and all dancers start together.
    dancer Odette at -20 0 0
      hold 200ms
      glide to 20 0 10 in 1s
      circle 360 around 0 0 rising -30 in 2s
      dash to 30 0 -20 in 100ms

    $ tmp/crumbs perform dances/solo.dance
    Odette  held  within 0.5 mm of its mark
    1 of 1 crumb held through 3,300 frames (3.300 s) and 1 s after.

A `dancer` line adds a crumb, and each line after it is one of that dancer's *moves*.

| Line | Meaning |
|-|-|
| `dancer NAME at X Y Z` | A new crumb, at rest. Its name is one word |
| `hold TIME` | Stay still |
| `glide to X Y Z in TIME` | Go straight, starting and stopping gently |
| `dash to X Y Z in TIME` | Go straight at one speed, starting and stopping with a lurch |
| `circle DEGREES around X Y [rising Z] in TIME` | Go around an upright axis, counterclockwise from above, starting and stopping gently |

Lengths are millimeters from the center of the stage, with z up. x and y have to stay within 80, and
z within 100. A frame is a millisecond, and times are whole frames, as in `250ms` or `1.5s`. A dancer
who finishes early waits for the rest.

### Reading the report

A dancer's *mark* is where its moves say that it should be. A crumb has left its trap once it's more
than half a wavelength (4.3 mm) from its mark, and a sharp enough lurch leaves it behind.

    $ tmp/crumbs perform dances/lurch.dance
    Grace  held     within 0.4 mm of its mark
    Hasty  fell     left its trap at 1.004 s and hit the floor at 1.162 s
    Dozy   strayed  left its trap at 1.501 s and ended in the air, 4.7 mm from its mark
    1 of 3 crumbs held through 2,000 frames (2.000 s) and 1 s after.

- A crumb *held* if it never left its trap.
- It *fell* if it reached the floor.
- It *strayed* if it left its trap but ended in the air. It may be in a neighboring node, still
  dropping, or even back in its trap. The time that's given is when it first left.

After every dance, the array keeps sending the last frame's phases for one more second, and each mark
stays where it ended. The report, the trace and the exit code all take in that second, so a time may
be later than the dance's end.

The exit code is 0 if every crumb held, 1 if any fell or strayed, 2 for bad input, and 3 if output
couldn't be written.

## What stays up

Only **a gentle solo** is promised to stay up: one dancer who holds, or who glides and circles without
hurry. A second is enough to glide right across the stage.

**Any cast of two or more has to be performed to be sure,** however slow or far apart its dancers are,
since each trap's sound disturbs the others. These four take 10 s to turn once, and stay 71 mm apart.

    $ tmp/crumbs perform dances/ring.dance
    A  held     within 2.3 mm of its mark
    B  held     within 2.2 mm of its mark
    C  strayed  left its trap at 5.727 s and ended in the air, 0.2 mm from its mark
    D  held     within 2.7 mm of its mark
    3 of 4 crumbs held through 10,000 frames (10.000 s) and 1 s after.

### Losses in regular figures

slow/losses.sh reproduces this table, and lists each dance that lost a crumb. In these dances no two
marks come within 40 mm. Poses and glides last 3 s, and a ring turns once in 10 s. The *corners* are
where x and y are both 70 to 80 mm from the center.

| Dances | Dancers | Those that lost a crumb |
|-|-|-|
| Solos, still or gliding, two thirds of them in the corners | one | none of 3,000 |
| Still poses on a 20 mm grid, all over the stage | two to five | 1 of 1,000 |
| Still poses in the corners | two to five | 4 of 1,000 |
| Turning rings, with a radius up to 70 mm | two to five | 3 of 777 |
| Turning rings, with a radius of 75 or 80 mm | two to five | 7 of 168 |
| Glides on a grid, with x, y and z by 45 mm, and x and y within 45 | two to five | none of 2,000 |
| Glides on a grid, with x and y by 60 mm, and z by 45 | two or three | 1 of 1,000 |
| The same | four or five | 20 of 1,000 |

**Losses are likeliest toward the stage's corners and sides,** and with four dancers or more.
- The still poses all lost their crumb in the corners or at a side, where it strayed in the first
  0.13 s.
- Eight of the ten rings had four dancers, and the other two were pairs at the very edge.
- Of the 21 crumbs that were lost in glides, 18 were over 50 mm out in both x and y, and 15 were within
  15 mm of z = 0.

### Losses among scattered marks

The next two tables were measured earlier, on marks that were scattered at random. No script in the
project reproduces them. They show that closer marks and larger casts lose more.

| Closest that two marks come | Random slow glides that lost a crumb |
|-|-|
| under 10 mm | most |
| 10 to 15 mm | 25 to 30% |
| 15 to 20 mm | about 4% |
| 20 to 40 mm | under 1% |

| Dancers, over 40 mm apart | Of 2,000 random dances of 3 s glides, those that lost a crumb |
|-|-|
| four or five | none |
| six | 4 |
| eight | 44 |

Four or five dancers lose none here and 20 of 1,000 in the first table, because they dance in
different places. Seen from above, four of the 60 mm grid's nine points are toward the corners, where
most of its crumbs were lost. Scattered marks go there less often, and the 45 mm grid, which also lost
none, never does. So a figure that a person would write can lose more than these two tables suggest.

## Performing only some dancers

To see whether a crumb was lost to its own moves or to a neighbor, `perform --only NAMES` flies the
named dancers as if the others hadn't been written. The dance's file isn't changed.

    $ tmp/crumbs perform dances/lurch.dance --only Hasty,Grace
    Grace  held  within 0.3 mm of its mark
    Hasty  fell  left its trap at 1.004 s and hit the floor at 1.166 s
    1 of 2 crumbs held through 2,000 frames (2.000 s) and 1 s after.

- Names are separated by commas, and have to match whole and exactly, capitals included. Their order
  doesn't matter, and one that's given twice counts once.
- The dance lasts until the last of those dancers finishes, and the usual second follows.
- `--trace` and `--save` have just those dancers, so a replay gives the same report.
- It's bad input if a name is empty or no dancer has it, or if the named dancers have no move among
  them. So is a mistake anywhere in the dance, even in the lines of a dancer who's left out, and that's
  reported first.

## Rehearsing

`crumbs rehearse DANCE [--write FILE] [--within MM]` slows a dance until nobody slips.

    $ tmp/crumbs rehearse dances/duet.dance --write tmp/safe.dance
    Slowed 0.100 s to 0.145 s by 3: Al slipped on line 3, 55.5 mm from Bo.
    Slowed 0.645 s to 0.675 s by 4: Al slipped on line 5, 57.5 mm from Bo.
    Al  held  within 3.3 mm of its mark
    Bo  held  within 0.2 mm of its mark
    2 of 2 crumbs held through 1,325 frames (1.325 s) and 1 s after.

- A crumb *slips* at the first frame that leaves it out of its trap, or more than MM from its mark.
  The second after the dance counts. MM must be above 0 and at most 4.2.
- Glides, dashes and circles that overlap in time, directly or through others, make one *passage*.
  Merely touching isn't overlapping, and holds join nothing.
- Slowing a passage by F takes the moment t ms into it to t × F, rounded up. Everything later shifts
  along, for all dancers, holds included.
- The earliest slip (the first dancer's, on a tie) is blamed on the last passage that starts strictly
  before it. That gets its next F of 1.25, 1.5, 2, 3, 4, 6 and 8, and the dance is tried again.

A `Slowed` line has the passage's times as written, and the first slip that was blamed on it. The
distance is from that dancer's mark to the nearest other, and among those that print alike the first
dancer is named. A dancer who had finished slipped `after` its last line. Then comes the report that
`perform` gives the new dance, and the exit code is 0.

`--write` saves the new dance, and never over the old one. Each time that changed
becomes whole milliseconds, and every other byte stays.

If the blamed passage is already at 8, the answer is one line about that slip. The exit code is 1, and
FILE is untouched. The same goes if no passage has started, and the line then begins
`Can't mend the opening`.

    $ tmp/crumbs rehearse dances/crossing.dance
    Can't mend 0.000 s to 0.500 s: Al slipped on line 2, 10.1 mm from Bo.

Rehearsing has two limits:
- **Slowing seldom helps marks that come too close.** If the distance is small, move them apart.
- **A swing left by one passage can get the next one blamed.** If a gentle passage is slowed or can't
  be mended, look at the one before it.

## Saving, replaying and tracing

`perform --save` keeps the phases in a *recording*. `replay` flies them again, without the solver or
the dance's file, and prints the same report. With either command, `--trace` writes each crumb's
position after each frame as CSV.

    $ tmp/crumbs perform dances/solo.dance --save tmp/solo.phases
    Odette  held  within 0.5 mm of its mark
    1 of 1 crumb held through 3,300 frames (3.300 s) and 1 s after.

    $ tmp/crumbs replay tmp/solo.phases --trace tmp/solo.csv
    Odette  held  within 0.5 mm of its mark
    1 of 1 crumb held through 3,300 frames (3.300 s) and 1 s after.

    $ head -n 1 tmp/solo.csv
    seconds,dancer,x,y,z,miss,state

A recording has only the dance's own frames, and a replay adds the last second itself. A damaged
recording is refused, and gives no report and no trace. src/recording.stet describes the format.

### Pipes and descriptors

If the phases or the trace are piped or redirected through `/dev/stdout`, the report goes to standard
error.

What's sent to a pipe, a terminal or a descriptor such as `/dev/stdout` can't be taken back. So if a
replay's trace goes to one of those, the whole recording is first checked and kept in memory, which
takes about 0.5 MB for each second of the dance.

## The model

- **Array.** Two boards of 16 × 16 piston transducers face each other, 240 mm apart. They run at
  40 kHz and full strength, and accept 32 steps of phase. Nothing echoes.
- **Traps.** Each is a node of a standing wave between the boards. Every frame outside a pause takes
  four rounds of propagating back to the array and forward to the traps, all with one set of
  propagation terms.
- **Pauses.** A *pause* is a run of frames in which no mark moves. The array keeps sending the phases
  of the frame before it, and those that follow are what they'd be if the pause were cut out. The
  dance's first frame is never part of a pause, and nor is one in which any mark moves, however little.
- **Crumbs.** Each is a sphere 1 mm across, at 250 kg/m³. It feels gravity, drag, and Gor'kov's force
  with each wave taken as locally flat. The floor is at z = -110.
- **Tolerance.** The pressure is within **0.25 Pa** of directly summing every transducer, where a
  full focus is over 9,000 Pa. The force is within 10 N/m³ of its direct sum, where a crumb weighs
  about 2,450 N/m³.

## Speed

Frames are played in batches. The solver works a batch ahead on one core, while the others fly the
crumbs two at a time. `STET_CORES` limits the cores. Neither that nor the processor's vector width
changes any output.

slow/show.awk prints a two-minute show for eight crumbs. On four otherwise idle cores with AVX-512:

| | Time | Peak memory | On one core | With only AVX2 |
|-|-|-|-|-|
| `perform --save --trace` | 1.1 s | 4.4 MB | 3.2 s | 1.8 s |
| `replay` | 0.56 s | 3.3 MB | 2.0 s | 1.1 s |

Over half of that memory is the program's own code. Each frame is solved from the one before, so
more cores wouldn't make this show faster.

A rehearsal resumes each try from just before the blamed passage, and a try costs no more in a show
with more lines. But a slip that comes long after its passage starts does cost more, since each try
flies that stretch again. slow/rehearsal.sh gave these times, on four cores:

| Show | Passages to slow | Lines | `perform` | `rehearse` |
|-|-|-|-|-|
| Two minutes, for eight crumbs | 20 | 508 | 1.4 s | 2.2 s |
| The same | 20 | 800,348 | 2.0 s | 3.2 s |
| 2.6 minutes, for five | 125 | 563,255 | 1.5 s | 3.6 s |
| 5 minutes, for five | 250 | 1,126,505 | 2.5 s | 6.7 s |
| 20 minutes, for five | 1,000 | 456,005 | 8.3 s | 24 s |

On one core, the last takes 4.5 times as long to rehearse as to perform.

## What's proved, and what's tested

### Proved

The proofs compare the fast code with two plain descriptions: src/direct.stet for the field, and
src/flight.stet for one crumb's flight. They're about runs that finish, and they trust Stet's library.
Each stops where the entry of the same name under [Only tested](#only-tested) begins.

- **Phases.** Every frame that's played or saved has 512 phases, and each is one of the 32 steps.
- **Pauses.** In `perform`, a frame after the first in which every dancer has finished, or is in a move
  that was read as a pause, has the phases of the frame before it.
- **The field.** The pressure and the force are, to the last bit, a direct sum in F32 of every
  transducer's wave at its rounded phase.
- **Flights.** Each crumb starts on its own first mark, and flies every frame that's played, once and
  in order. It feels that frame's phases, at its own position. Given the same phases, it flies the
  same way however the work is shared among the cores.
- **Fates.** A crumb has held if it was in its trap after every frame, and has fallen if it reached
  the floor, and never otherwise. Its times are those of the first frame that left it out of its trap,
  and the first that left it on the floor.
- **The ending.** Live or in a replay, a report is only made once the crumbs have flown the whole
  dance, and then exactly 1,000 frames of its last phases.
- **The report.** Each dancer's row has its own name, and the verdict and times of its own flight.
  The trace is given positions, misses and states from that same flight.
- **Saving.** The recording that's made has the choreography and the dance's frames, exactly as they
  were played.
- **Replaying.** A replay plays exactly what its file holds, and only succeeds if the file is one whole
  recording with the right checksum. Each crumb ends in the same place as in the live run, with the
  same fate. That assumes the file doesn't change meanwhile, and damage that leaves a valid recording
  can't be noticed.
- **Refusing.** A recording that's refused gets no report. If the trace's place is found to be a stream,
  no row is made until the whole recording has been accepted.
- **Only some dancers.** A list of names is only accepted if each is a dancer's, and naming every
  dancer leaves the dance just as it was. The proof about replaying covers these performances too.
- **Reuse.** The solver works out propagation terms at most twice a frame, since there are two boards,
  and not in each iteration.
- **Retiming.** A rehearsed dance has the same dancers and moves, and its times follow the rule for
  slowing. No two starts or ends of lines come closer or change places, and those that coincided still
  do.
- **Slips.** The slip that's found is the earliest, and the first dancer's on a tie. A dance is only
  called mended, and FILE only written, once the rehearsal has flown it and the extra second with no
  slip.

### Checked on every run

The program stops if one of these checks fails.

- After each batch of frames, every crumb has come back from the cores, having flown the right frames
  from the right start. The proof about flights rests on this.
- The performance really took place while its outputs were being saved. The proof about the ending
  rests on this.
- Before a rehearsal resumes, slowing has changed no mark that was already flown. The proof about
  slips rests on this.
- A rehearsal's new text reads back as the dance that it flew. That's how the proofs about retiming
  and slips carry over to FILE.

### Only tested

Every proof relies on these three jobs:
- **Reading.** Options and choreography, including how long the dance lasts, are read as described
  above, and mistakes in them are refused.
- **Choosing the phases.** Rounding picks the nearest step, the solver makes traps, and a few gentle
  dances stay up while lurches don't. So do gentle solos that are drawn from all over the stage.
- **Output.** The answer is printed, the files are written and the exit code is given. The input, the
  outputs and the report don't overwrite each other, through links or `/dev/stdout`. A saved file is
  the old one or the new one after any single simulated fault, though for a whole `rehearse --write`
  the gate only tries 9 of the 28.

These fill in what the proofs leave out:
- **Pauses.** The right moves are read as pauses, a pause changes no later phases, and `rehearse`
  pauses as `perform` does. Drawn dances are compared with the same dances without their pauses.
- **The field.** The proof's direct sum shares the code's constants and series. So the tolerances are
  tested against a separate plain version in F64. At sample points around a trap, the simplified force
  differs from Gor'kov's full one by under 3% of the trap's strongest force, or under 6% next to a board.
- **Flights.** The formulas for a crumb's motion, and for a mark along a move, are right. The solver,
  the field and the flight agree to the last bit with the simpler code that they replaced, which is in
  src/original.tests. Three sample dances have fixed checksums for their phases, and for their traces up
  to each dance's end.
- **The ending.** The marks stay put during the last second.
- **The report.** Its distances and last line are right, and so is the trace's text.
- **Replaying.** A good recording is accepted, and gives the same report and trace, byte for byte. An
  old recording whose phases change in a pause replays as it always did.
- **Refusing.** Recordings that are cut short or have a bit flipped are refused. A stream is told from
  a file, the header is held back and an unfinished file is thrown away, so no byte of the trace
  reaches a file, a pipe or a descriptor (test/refusals.sh).
- **Only some dancers.** Just the right dancers are deleted, and `--only` gives the same report, trace
  and exit code as deleting them by hand.
- **Reuse.** The terms that the solver reuses are the right ones.
- **Retiming.** The right passages are slowed, and the text's other bytes stay.
- **Slips.** The blame, the choice of F, giving up, and the `Slowed` and `Can't mend` lines are right. A
  rehearsal agrees to the last bit with a plain model that flies every try from the start. `perform`
  gives the written dance the same report, and so has no slip either.
- **Speed.** Six crumbs for 6,000 frames take under 3 s of processor time, live or in a replay.
  Rehearsing the show of test/twenty_leaps.awk takes at most five times the processor time of
  performing it, and many lines, passages or comments don't multiply the time that many tries take
  (test/speed.sh).

## Working on the program

A change has to pass `stet prove --thorough`, and then `stet test --thorough --scripts`. NOTES.md has the
rules that it has to keep.

| To change | Look in src/ at |
|-|-|
| The command line, and its files | main, output, failure |
| A dance as it's written | choreography, dancer, move, revision |
| A dance as it's flown, slowed or not | dance, route, timing, comparison |
| The three commands | live, replay, rehearsal, with lookahead, slip and recording |
| The phases | solver, sound, device |
| The flight | performance, duet, crumb, field |
| What's printed | report, trace |

direct.stet, flight.stet, the other spec functions and the plain models in the tests look like copies
of the code that they check. Keep them separate from it, or one slip would change both.

The tests in src/end_to_end/ run the commands on a simulated machine, and the scripts in test/ run the
built program. test/readme.sh runs this page's examples. The scripts in slow/ aren't part of the gate,
and are run by hand, as in `PROGRAM=tmp/crumbs slow/show.sh`.

| Script | What it does |
|-|-|
| slow/show.sh | It times the two-minute show, and checks its output |
| slow/rehearsal.sh | It times rehearsals by the clock, with up to 1,100,000 lines |
| slow/endurance.sh | It flies a twenty-minute dance |
| slow/crowd.sh | It flies a crowd of 400 |
| slow/losses.sh | It measures which gentle dances lose crumbs |
