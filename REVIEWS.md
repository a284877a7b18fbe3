# Reviews

The ticket "Keep still dancers up, and mend four more faults" settled all the bugs and questions below.
README.md and NOTES.md say what holds now.

## 2027-01-07, second review, of 6f282fa

The first review is below, and its bug and its three questions are still open.

### Bug: two dancers on opposite sides of the stage, 160 mm apart, both fall while standing still

This breaks the same promise as the first review's bug. But those dances were at most 90 mm apart and
mostly one above another. These are level and far apart, so a limit above 40 mm wouldn't rule them out.

    dancer A at 80 0 60
    dancer B at -80 0 60
      hold 3s

**The right answer** from `crumbs perform` is that both held, with exit code 0, by README.md and
rule 6 in NOTES.md. Each holds alone, within 0.1 mm.

**The program** exits with 1:

    A  fell  left its trap at 0.566 s and hit the floor at 0.733 s
    B  fell  left its trap at 1.011 s and hit the floor at 1.184 s

`rehearse` says `Can't mend the opening: A slipped after line 1, 160.0 mm from B.` The report is true
to the phases: a separate model, flying the saved ones, has both crumbs land in the same frames. These
should all hold too:

| Dancers, in order | Moves | Closest marks | What happened |
|-|-|-|-|
| `75 0 0`, `-75 0 0` | 30 s glides straight up to z = 90 | 150 mm | Both fell, at about 16 s |
| `75 75 -30`, `-75 75 -30`, `-75 -75 -30`, `75 -75 -30` | `hold 3s` | 150 mm | All four fell by 0.261 s |
| `80 0 0`, `0 80 0`, `-80 0 0`, `0 -80 0` | Each `circle 360 around 0 0 in 10s` | 113 mm | One fell, and three strayed |
| `50 0 -50`, `0 50 -50`, `-50 0 -50`, `0 -50 -50` | The same | 71 mm | The third strayed at 5.727 s |

Among level dances of two to five that keep over 40 mm apart, a crumb was lost in 6 of 990 still rings,
6 of 252 still squares and 3 of 231 turning rings. Of 3,060 still pairs at `X 0 Z` and `-X 0 Z`, 12 lost
one, all in a band from `74 0 48` to `80 0 62`.

### Bug: rehearsing takes minutes if a show has both many lines and many passages to slow

This prints a show for five dancers, with a line for every `step` ms of a slow turn, as an export from
an animation might have. One of them leaps too quickly every 1.23 s. Run it as
`awk -v leaps=500 -v step=1 -f FILE`.

    function at() { return sprintf("%.3f %.3f 0", r * cos(a), r * sin(a)) }
    BEGIN {
      for (i = 0; i < 5; i++) {
        a = 1.256637 * i; r = 50; print "dancer d" i, "at", at()
        for (n = 0; n < leaps; n++) {
          for (t = 0; t < 900; t += step) { a += step / 10000; print "dash to", at(), "in", step "ms" }
          if (n % 5 != i) print "hold 330ms"
          else { r = 120 - r; print "glide to", at(), "in 30ms\nhold 300ms" }
        }
      }
    }

**The right answer** comes in seconds, as it does when the same show is written with fewer lines.
README.md allows a line for nearly every frame, and choreography has no size limit. The only thing that
it says costs more is a slip that comes long after its passage starts, and these don't.

**The program** mends every leap, but doubling the show makes it take about four times as long. These
are single runs on four cores:

| `leaps` | `step` | Length | Lines | `perform` | `rehearse` |
|-|-|-|-|-|-|
| 500 | 900 | 10 min | 5,505 | 4.4 s | 12 s |
| 125 | 1 | 2.6 min | 563,255 | 1.4 s | 14 s |
| 500 | 1 | 10 min | 2,253,005 | 7.8 s | **194 s** |
| 1,000 | 10 | 20 min | 456,005 | 8.6 s | 78 s |

Two-minute shows with only twenty passages to slow stayed within five times, for casts of 1, 2, 5 and 8.

### Tried, with no other bug found
- 466 random dances of 1 to 17 dancers, with every kind of move. Every trace row's miss and state agreed
  with marks that were worked out separately, and each dancer's row in the report agreed with the trace.
- On the same dances, a separate F64 model flew the first crumb from the saved phases, by direct sums.
  It kept within 0.002 mm of the trace for as long as the crumb was in its trap.
- The tolerances at 150,000 points near a focus, a quarter of them on the upper mesh. The worst errors
  were 0.07 Pa and 2.3 N/m³.
- About 1,500 gentle solos, many at the stage's edges and corners, four solos of an hour, and 100
  scattered casts that stood still for five minutes. All held.
- Recordings made by the program as it was before tuning (1a4800e). They replay with the same trace, as
  far as the old one goes.
- Outputs that are appended to, a closed standard output, loops of links, `..` through a link, a name of
  255 bytes, and a dance on standard input that's also an output.
- Rehearsing with stray CRs, form feeds, two BOMs, times in other units and odd values of `--within`.

## 2027-01-07, of d7c21d9

### Bug: a few dancers who are over 40 mm apart can lose crumbs, even standing still

    dancer A at 0 0 -85
    dancer B at 0 0 -35
    dancer C at 0 0 15
      hold 2s

**The right answer** from `crumbs perform` is that all three held, with exit code 0. README.md and
rule 6 in NOTES.md promise that a gentle dance for five or fewer stays up while its marks stay more
than 40 mm apart. These three are 50 mm apart, and nobody moves.

**The program** exits with 1:

    A  held  within 1.2 mm of its mark
    B  fell  left its trap at 0.987 s and hit the floor at 1.047 s
    C  held  within 0.6 mm of its mark

`rehearse` can't help: `Can't mend the opening: B slipped after line 2, 50.0 mm from A.` These should
all hold too:

| Dancers, in order | Moves | Closest marks | What happened |
|-|-|-|-|
| `0 0 -14`, `0 0 -58`, `0 0 -99` | 3 s glides up to z = 100, 17 and -24 | 41 mm | All three fell by 0.216 s. Each holds alone |
| `0 0 -52`, `0 0 16`, `0 0 58`, `0 0 99`, `0 0 -93` | `hold 1s` | 41 mm | Four fell |
| `-60 -60 90`, `-60 60 45`, `-60 60 0`, `60 60 -45` | `hold 1s` | 45 mm | The second fell |
| `0 0 -85`, `0 0 -42` | `hold 2s` | 43 mm | The second strayed at 0.800 s |
| `0 0 -90`, `-60 0 45`, `60 60 -45`, `60 60 45` | `hold 1s` | 90 mm | The third strayed at 0.307 s |

It's rare among marks that are scattered at random, which may be why README.md's table shows none.
It's commoner among those that a person would write. All of these keep over 40 mm apart:

| Dances | Those that lost a crumb |
|-|-|
| One to five, anywhere on the stage, holding or gliding for 1 to 30 s | none of 3,000 |
| Three in an upright line, standing still | 11 of 792 |
| Five, in 3 s glides between points that are often on the stage's edge | 4 of 200 |
| Five, in 3 s glides between points of a grid (x and y by 60 mm, z by 45 mm) | 8 of 200 |

### For the owner to decide
- **Should a damaged recording be able to send out a trace?** NOTES.md says that it gets no trace
  file, and that holds for `--trace FILE`. But with one bit flipped in a 60 s recording,
  `replay R --trace /dev/stdout > out.csv` wrote all 60,000 rows of the dance before it exited with 2.
  A pipe gets them too, and its reader may never see the exit code.
- **Should `rehearse` go back a passage before it gives up?** README.md names this limit. From
  `0 0 0`, `dash to 20 0 0 in 20ms` is mended by slowing it to 25 ms. Follow it with
  `glide to 21 0 0 in 1s`, and the answer is `Can't mend 0.020 s to 1.020 s`, which blames the glide.
- **Should a run that fails replace an output?** NOTES.md allows it. `perform D --save OLD --trace
  /dev/full` exits with 3 and prints no report, but the recording in OLD has been replaced.

### Tried, with no other bug found
- 1,442 random dances against a separate model of rehearsing, written from README.md: the answer, the
  exit code and the written bytes all agreed. They had CR LF, a BOM, comments that look like moves,
  names such as `hold` and `-x`, and `--within`, and ran on one to four cores.
- On the same dances, `--only` against deleting the others, and a replay against the live run.
- Odd times, numbers, names and lists of names, and circles that touch or just cross the stage's edge.
- 2,492 copies of a recording, each cut short or with a bit flipped, and one recording twice over.
  All were refused. One that's replaced during a replay is played as it was, and one that's
  overwritten is refused.
- Outputs through links, pipes and the standard streams, a full disk, Ctrl-C, two saves of one name at
  once, and `rehearse | perform | replay`.
- Size: 2,000 crumbs took 2 s, picking two of 50,000 dancers took 5 s, and rehearsing a 34-minute solo
  with 4,000 lurches took 20 s, against 8 s to perform it.
