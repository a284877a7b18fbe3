# Notes

## Open questions
- **When has a crumb fallen?** One that's left behind may drop into a neighboring node of the sound
  and hang there. The report tells the two apart: a crumb that reached the floor *fell*, and one that
  left its trap but was still in the air at the end *strayed*. Either spoils the dance.
- **How far apart do marks have to be for rule 6?** Marks over a centimeter apart can still lose a
  crumb: two that stand at `0 0 61.5` and `0 0 78.5` both fall. The report says so, but not why. A
  warning could, and a better solver might hold them, with different phases for every dance.
- **May choreography have a size limit?** It has none. So if a recording's size field is damaged, the
  whole file may be read into memory before it's refused.
- **Should Ctrl-C clear away unfinished outputs?** It leaves the old files whole, and a hidden
  `.NAME.….saving~` beside each, which can be large. The next save of that name reuses it.

## Rules that must always hold
1. The array is never sent a phase that it doesn't accept.
2. Crumbs feel only the field of the rounded phases that were sent, and never the solver's ideal one.
3. That field is within the stated tolerance of adding up every transducer's contribution directly.
4. A replay gives the same report, trace and exit code as the live run, and a damaged recording is
   refused.
5. Every crumb that falls is reported, with the time that it fell, and no other is said to have.
6. A gentle dance stays up, and a sharp enough lurch leaves a crumb behind.
7. A few thousand frames with half a dozen crumbs take seconds at most.
8. A crumb is only said to have held if it was in its trap after every frame of the dance and of the
   second that follows.
9. In that second the crumbs feel the last frame's rounded phases, and no others.

## Other rules
- A crumb that leaves its trap and later finds its way back has still strayed. The time that's
  reported is when it first left.
- The simulation ends a second after the dance, so a crumb that's still dropping then has strayed.
- A fallen crumb stays where it landed, and its trap dances on without it.
- Crumbs don't bounce, touch each other or disturb the sound. A mesh at z = 110 stops one that's
  thrown upward, and the floor goes on beyond the boards.
- Marks may come as close as they like. Two that pass within about a centimeter usually spoil each
  other's traps, and now and then shake out a bystander, since all of them share the array. It's
  still common at 15 mm, and rare beyond 20 mm.
- A time is rounded down to the microsecond, and then has to be whole frames.
- Names have to differ, and can't have a comma, a double quote, a # or a control character.
- A damaged recording gets no report, and no trace file.
- Each output file is replaced whole or not at all, and can't be the input or the other output,
  even through a symbolic or hard link. If one can't be written, the other may have been.
- A recording holds phases and not positions, so it only replays as it was performed while the
  flight's arithmetic stays the same to the last bit. Even summing in another order would change it.
