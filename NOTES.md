# Notes

## Open questions about the spec
SPEC.md is a brief, so these were decided here.
- **Must it read an existing runner's frames or samples?** None are given, so both formats are this
  program's own.
- **What is a "faithful order"?** The order in which the jobs finished writing the lines, which is
  the order of the samples. It isn't the order in the pipe, since taking turns changes that.
- **When is a job "busy"?** When it has written output that the pipe hasn't carried yet. That needs
  a pipe with a speed, so packing takes a rate.
- **What happens after damage?** Reading stops there. A lost frame might have given a channel number
  to another job, so nothing after it can be trusted.

## Rules that must always hold
1. Each channel's bytes come back exactly and in order.
2. A reused channel number never joins two jobs' output or their half-finished lines.
3. A job whose exit frame is missing is always shown as unfinished.
4. No job gets a second turn while another is still waiting for its first.
5. The combined view shows whole lines, each under its own job's label, in the order in which they
   were written.
6. A stream that was cut short or damaged never passes for a whole one.
7. Unpacking never overwrites a file of mine, and never writes outside the folder that I named.
