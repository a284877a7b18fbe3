# Notes

## Open questions
- **When has a crumb fallen?** One that's left behind may drop into a neighboring node of the sound
  and hang there. The report tells the two apart: a crumb that reached the floor *fell*, and one that
  left its trap but was still in the air at the end *strayed*. Either spoils the dance.

## Rules that must always hold
1. The array is never sent a phase that it doesn't accept.
2. Crumbs feel only the field of the rounded phases that were sent, and never the solver's ideal one.
3. That field is within the stated tolerance of adding up every transducer's contribution directly.
4. Replaying saved phases gives the same performance, and a damaged recording is refused.
5. Every crumb that falls is reported, with the time that it fell, and no other is said to have.
6. A gentle dance stays up, and a sharp enough lurch leaves a crumb behind.
7. A few thousand frames with half a dozen crumbs take seconds at most.
