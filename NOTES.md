# Notes

## Open questions
- **Should rule 6 also limit the cast?** Now and then, six dancers lose a crumb though their marks are
  over 40 mm apart. Of 5,238 random 3 s glides for two to six at that spacing, four had a crumb stray
  during the dance. Holding them would take different phases, and so different recordings. Here the
  marks stay 45 mm apart, and the second crumb leaves its trap at 0.922 s:

  | Dancer at | Glides in 3 s to |
  |-|-|
  | `-77.2 -40 -11.8` | `-51.1 14.8 51.5` |
  | `41.2 -43.6 11.6` | `31.9 36 -74.6` |
  | `55.9 4.6 -17.9` | `47 69.7 -12` |
  | `-76.5 -24.2 85` | `-20.7 -42.3 79.6` |
  | `-17.1 -58.2 -14.1` | `-49.8 -10.5 -66.8` |
  | `-1.1 -2.9 39.4` | `68.3 79.5 53.8` |

## Rules that must always hold
1. The array is never sent a phase that it doesn't accept.
2. Crumbs feel only the field of the rounded phases that were sent, and never the solver's ideal one.
3. That field is within the stated tolerance of adding up every transducer's contribution directly.
4. A replay gives the same report, trace and exit code as the live run, and a damaged recording is
   refused.
5. Every crumb that falls is reported, with the time that it fell, and no other is said to have.
6. A gentle dance stays up while its marks stay more than 40 mm apart, and a sharp enough lurch
   leaves a crumb behind.
7. A few thousand frames with half a dozen crumbs take seconds at most.
8. A crumb is only said to have held if it was in its trap after every frame of the dance and of the
   second that follows.
9. In that second the crumbs feel the last frame's rounded phases, and no others.

## Other rules
- The report keeps two words apart: a crumb that reached the floor *fell*, and one that left its trap
  but is still in the air, perhaps in a neighboring node, *strayed*. Either spoils the dance.
- A crumb that leaves its trap and later finds its way back has still strayed. The time that's
  reported is when it first left.
- The simulation ends a second after the dance, so a crumb that's still dropping then has strayed.
- A fallen crumb stays where it landed, and its trap dances on without it.
- Crumbs don't bounce, touch each other or disturb the sound. A mesh at z = 110 stops one that's
  thrown upward, and the floor goes on beyond the boards.
- Choreography has no size limit. So if a recording's size field is damaged, the whole file may be
  read into memory before it's refused.
- A time is rounded down to the microsecond, and then has to be whole frames.
- Names have to differ, and can't have a comma, a double quote, a # or a control character.
- A damaged recording gets no report, and no trace file.
- Each output file is replaced whole or not at all, and can't be the input or the other output,
  even through a symbolic or hard link. If one can't be written, the other may have been.
- Ctrl-C leaves the old outputs whole. It may leave a hidden `.NAME.….saving~` beside each, which can
  be large. The next save of that name reuses it.
- A recording holds phases and not positions, so it only replays as it was performed while the
  flight's arithmetic stays the same to the last bit. Even summing in another order would change it.
