# jobmux

Packs several jobs' output, error and exit channels into one framed stream, then separates them or
presents whole lines in the order in which they were written.
