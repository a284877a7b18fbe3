# Reviews

## 2027-01-07, of d7c21d9

### Bug: a few dancers who are over 40 mm apart can lose crumbs, even standing still

    dancer A at 0 0 -85
    dancer B at 0 0 -35
    dancer C at 0 0 15
      hold 2s

**The right answer** from `crumbs perform` is that all three held, with exit code 0. README.md and
rule 6 in NOTES.md promise that a gentle dance for five or fewer stays up while its marks stay more
than 40 mm apart. These three are 50 mm apart, and nobody moves.

**The program** exits with 1:

    A  held  within 1.2 mm of its mark
    B  fell  left its trap at 0.987 s and hit the floor at 1.047 s
    C  held  within 0.6 mm of its mark

`rehearse` can't help: `Can't mend the opening: B slipped after line 2, 50.0 mm from A.` These should
all hold too:

| Dancers, in order | Moves | Closest marks | What happened |
|-|-|-|-|
| `0 0 -14`, `0 0 -58`, `0 0 -99` | 3 s glides up to z = 100, 17 and -24 | 41 mm | All three fell by 0.216 s. Each holds alone |
| `0 0 -52`, `0 0 16`, `0 0 58`, `0 0 99`, `0 0 -93` | `hold 1s` | 41 mm | Four fell |
| `-60 -60 90`, `-60 60 45`, `-60 60 0`, `60 60 -45` | `hold 1s` | 45 mm | The second fell |
| `0 0 -85`, `0 0 -42` | `hold 2s` | 43 mm | The second strayed at 0.800 s |
| `0 0 -90`, `-60 0 45`, `60 60 -45`, `60 60 45` | `hold 1s` | 90 mm | The third strayed at 0.307 s |

It's rare among marks that are scattered at random, which may be why README.md's table shows none.
It's commoner among those that a person would write. All of these keep over 40 mm apart:

| Dances | Those that lost a crumb |
|-|-|
| One to five, anywhere on the stage, holding or gliding for 1 to 30 s | none of 3,000 |
| Three in an upright line, standing still | 11 of 792 |
| Five, in 3 s glides between points that are often on the stage's edge | 4 of 200 |
| Five, in 3 s glides between points of a grid (x and y by 60 mm, z by 45 mm) | 8 of 200 |

### For the owner to decide
- **Should a damaged recording be able to send out a trace?** NOTES.md says that it gets no trace
  file, and that holds for `--trace FILE`. But with one bit flipped in a 60 s recording,
  `replay R --trace /dev/stdout > out.csv` wrote all 60,000 rows of the dance before it exited with 2.
  A pipe gets them too, and its reader may never see the exit code.
- **Should `rehearse` go back a passage before it gives up?** README.md names this limit. From
  `0 0 0`, `dash to 20 0 0 in 20ms` is mended by slowing it to 25 ms. Follow it with
  `glide to 21 0 0 in 1s`, and the answer is `Can't mend 0.020 s to 1.020 s`, which blames the glide.
- **Should a run that fails replace an output?** NOTES.md allows it. `perform D --save OLD --trace
  /dev/full` exits with 3 and prints no report, but the recording in OLD has been replaced.

### Tried, with no other bug found
- 1,442 random dances against a separate model of rehearsing, written from README.md: the answer, the
  exit code and the written bytes all agreed. They had CR LF, a BOM, comments that look like moves,
  names such as `hold` and `-x`, and `--within`, and ran on one to four cores.
- On the same dances, `--only` against deleting the others, and a replay against the live run.
- Odd times, numbers, names and lists of names, and circles that touch or just cross the stage's edge.
- 2,492 copies of a recording, each cut short or with a bit flipped, and one recording twice over.
  All were refused. One that's replaced during a replay is played as it was, and one that's
  overwritten is refused.
- Outputs through links, pipes and the standard streams, a full disk, Ctrl-C, two saves of one name at
  once, and `rehearse | perform | replay`.
- Size: 2,000 crumbs took 2 s, picking two of 50,000 dancers took 5 s, and rehearsing a 34-minute solo
  with 4,000 lurches took 20 s, against 8 s to perform it.
