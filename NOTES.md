# Notes

## Open questions
None.

## Rules that must always hold
1. The array is never sent a phase that it doesn't accept.
2. Crumbs feel only the field of the rounded phases that were sent, and never the solver's ideal one.
   In the second after the dance, those are the last frame's.
3. That field is within the stated tolerance of adding up every transducer's contribution directly.
4. A replay sends the phases that were saved, and gives the same report, trace and exit code as the
   live run. A damaged recording is refused, with no report and no byte of trace anywhere.
5. Every crumb that falls is reported, with the time that it fell, and no other is said to have. A
   crumb is only said to have held if it was in its trap after every frame of the dance and of the
   second that follows.
6. A gentle solo stays up, and a sharp enough lurch leaves a crumb behind. Nothing is promised of a
   cast of two or more, which has to be performed to be sure.
7. A few thousand frames with half a dozen crumbs take seconds at most.
8. Performing a dance that was written by `rehearse` gives the report that `rehearse` printed, and
   nobody slips.
9. Rehearsing changes only times, and shortens none. Starts and ends of lines keep their order across
   all dancers, and those that coincided still do.
10. With `--only`, the report, the trace and the exit code are exactly those of the same dance with
    the other dancers deleted. So naming every dancer changes nothing.
11. While no mark moves, the phases don't change. A pause changes none of the phases that follow it.

## Other rules
Crumbs:
- A fallen crumb stays where it landed, and its trap dances on without it.
- Crumbs don't bounce, touch each other or disturb the sound. A mesh at z = 110 stops one that's
  thrown upward, and the floor goes on beyond the boards.

Choreography:
- It has no size limit. So if a recording's size field is damaged, the whole file may be read into
  memory before it's refused.
- A time is rounded down to the microsecond, and then has to be whole frames.
- Names have to differ, and can't have a comma, a double quote, a # or a control character.
- Pauses go by the moves as they're written, and not by rounded marks. A dancer pauses in a hold, in a
  glide or a dash to the place that was last written, and in a level circle of 0 degrees or around the
  dancer itself. Any other move is moving in all of its frames. Where a circle ends is only known to a
  rounding error, so a glide or a dash to that place may count as moving.

Outputs:
- Each output file is replaced whole or not at all, and can't be the input or the other output,
  even through a symbolic or hard link. If one can't be written, the other may have been.
- Ctrl-C leaves the old outputs whole. It may leave a hidden `.NAME.….saving~` beside each, which can
  be large. The next save of that name reuses it.
- A named pipe that's given for the trace of a refused recording is still opened and closed, so that
  its reader isn't left waiting.
- A recording holds phases and not positions, so it only replays as it was performed while the
  flight's arithmetic stays the same to the last bit. Even summing in another order would change it.

Rehearsing:
- A glide, dash or circle is part of a passage even if its dancer pauses in it.
- `rehearse` only tries to write FILE once the dance is mended. So one that can't be mended exits
  with 1 even if FILE couldn't have been written.
- If `--write` takes standard output, all of the answer goes to standard error, even `Can't mend`.
- A dance that slowing would give too many frames to count (over two million years) is bad input.

Options:
- If an option is given twice, the last one counts.
- `--only` takes the next argument even if it starts with a dash, since a name can.
- If `--only` has both an empty name and one that no dancer has, the message gives the latter.
- A recording that's made with `--only` holds the choreography without the others' `dancer` lines and
  moves. Every other line stays, including a comment on a line of its own.
