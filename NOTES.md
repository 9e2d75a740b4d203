# Notes

## Open questions about the spec
- **What does a capture look like?** The spec doesn't say. Here it's text, with one pulse on each line: its on time and its off time, in microseconds.
- **Which burst does a reading belong to?** Here the gardener notes the time since the capture began, and the reading belongs to the last burst that had begun by that second.
- **What is "most"?** Here it's more than half of the copies that were heard, counting damaged ones. So a tie gives no entry, and a burst with a single clean copy gives one.
- **Which fields are searched?** Here, any run of neighboring bits, read in either direction, plain or inverted, as binary or as decimal digits. A sensor whose display applies an offset or a curve has no such field, and is refused.
- **What if two fields always agree,** as when a sensor sends its value twice? No reading could settle that, so the gardener may choose one from the list.

## Rules that must always hold
1. A field is proposed only if it gives every reading that I copied from the display, exactly.
2. If several fields fit, I'm shown all of them and asked for another reading. The command never guesses.
3. A burst gives at most one line in my log, and only if more than half of its copies agree.
4. The table that's printed decodes later captures just as it decoded the first.
5. However long the capture is, it takes the same memory.
6. No capture, however noisy or malformed, crashes the command.
