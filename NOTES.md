# Notes

## Rules that must always hold
1. A field is proposed only if it gives every reading that I copied from the display, exactly.
2. If several fields fit, I'm shown all of them and asked for another reading. The command never guesses.
3. A burst gives at most one line in my log, and only if more than half of its copies agree, counting damaged and wrecked ones. Noise between bursts that adds up to no copy never changes a line of my log.
4. The table that's printed decodes later captures just as it decoded the first.
5. However long the capture is, and however many senders it has, it takes the same memory.
6. No capture, however noisy or malformed, crashes the command.
7. Wherever a printed table is cut off, `decode` refuses it, or logs the same values and no wrong name.
8. With `--id-bits N`, a line has a probe's name only if its frame's first N bits are those of that probe's readings.
9. With `--glance`, a table is printed only if exactly one pairing fits its field, and its names are that pairing, in whatever order I type the readings.
10. With `--zero`, the log shows the same numbers as my display.

## Other rules
- A capture is text, with one pulse on each line: its on time and its off time, in microseconds.
- One UTF-8 byte-order mark at the very start of a capture is skipped. So is a last line that has just one number, perhaps with spaces, and no line end. It adds no time. With a line end or a comment, it's malformed.
- The log's times are counted from the start of each capture, and rounded down to a second. A burst's time is when its first copy began.
- A burst ends once the silence, which may be from 1 ms to an hour, has passed since its last copy. Noise that adds up to no copy doesn't hold it open, though a live stream's line waits until that's known. Two probes that send within that time of each other share one vote.
- Copies agree only if every bit is the same. No checksum is looked for, so an error in a burst's only copy, or the same error in most copies, is logged.
- A tie gives no entry, and a burst with a single clean copy gives one.
- In a pulse-width or gap-width code, a run from one pause to the next that has exactly a frame's number of bits, with no more than half of its pulses odd, is one copy and never noise. A pause is an overlong gap, or the capture's start or end.
- An odd pulse at either end of such a run may be a bit, or a sync or stop pulse, whichever makes a frame. A stop pulse isn't counted toward the half, but an odd sync pulse is. Overlong pulses may come before or after the bits, and aren't counted. They're no pause, and a run with one among its bits isn't such a copy.
- Any other run is cut into pieces. A piece ends at a pause, at an overlong pulse, or at its fourth pulse with an odd width. It's noise, and counts for nothing, if it has fewer than 8 bits or if over a quarter of its pulses are odd. Other damaged pieces count as one copy for each frame's worth of bits, and at least one for each piece of over half a frame.
- A *scrap* is a piece of under half a frame. Neighboring pieces are parts of one faded copy if together they have from half a frame to 4 bits over a whole one, and last no longer than a frame of the table's longest widths. They all count, set the burst's time and hold it open.
- The other scraps between one copy or silence and the next do the same if they add up to half a frame. If they don't, they're noise, except that between two copies of one burst their bits are added to its damage.
- In every code, a pulse of an odd width that has a pause straight after it is a stop pulse. Like an overlong pulse, it ends the piece, is no part of it and does no damage. A copy that it leaves a bit short is still damaged, even in a frame of 8 bits. The capture's last pulse is only a stop pulse if its gap, as written, is a pause.
- In Manchester code, the gap before a stop pulse, an overlong pulse or the capture's end is no part of the frame size that's learned. With a table, it's read as usual unless the bits before it are a whole frame, so a table that counts it as one more bit still works. An odd gap there is damage.
- Only the first 64 different frames in a burst can win its vote.
- One table has one code and one frame size, so a capture should hold one make of sensor. Every code that can be made of the four commonest pulses and the five commonest gaps is tried, on up to about a million pulses from all through the capture. The one that reads the most as undamaged frames of one size is kept, unless a Manchester code that comes close logs more.
- If learning ignores over half of a capture's pulses, it looks again at just the bursts that repeat themselves closely for some twenty pulses. It narrows the ranges from 40% to 20% either way, if that logs more by the next rule's measure.
- Probes whose 500 us pulses arrive up to 100 us long or short, with gaps that make up the difference, share one table. Its ranges are centered between them if that logs more of the capture: more lines, or else more agreeing copies, or else fewer bursts with no majority.
- A few Manchester frames, all with the same number of pulses, can be read equally well as a pulse-width code, and are taken for one.
- A separate preamble of over half a frame counts as a damaged copy, and a sync pulse of an odd width inside a piece damages it. A sensor that sends either with each copy can't be learned.
- Learning ignores pulses and gaps of over 131 ms, and stretches whose pulses don't repeat themselves. `inspect`'s counts for each width leave those out, though they have about a twentieth of evenly spread hiss.
- Two pulses or two gaps that are 40% or more apart, with up to 10% of jitter, are told apart. Closer ones may be, but never if their averages in the capture are within 30%. A width with under 1/128 of the pulses or gaps is taken for noise.
- A Manchester frame whose bits are all the same is treated as damaged, since it could be all ones or all zeros.
- The fields that are searched are the runs of neighboring bits, read in either direction, plain or inverted, as binary or as decimal digits. A sensor whose display applies a curve, or an offset that `--zero` doesn't give, has no such field, though a wrong one can fit a few readings.
- With `--zero N`, with or without `--glance`, the display shows the field's number minus N whole units, so with one decimal, 625 and `--zero 20` show 42.5. Readings, `--max`, the table's `max` and the log are in the display's numbers. N isn't searched for, and serves all of a table's probes.
- `learn` exits with 2, before it reads the capture, unless N is a whole number from 0, the default, and `--max` plus N is at most 99,999.
- Unless N is 0, `learn` prints `zero N` just before `max`. Every table needs its `max`, so one that's cut off can't lose its `zero` and still be read (rule 7).
- `decode` takes one `zero` line anywhere between `moisture` and the table's end, with a whole number from 0 to 99,999, whatever `max` is. It refuses a second one, or any other number, with that line's number and exit code 1.
- If two fields always agree, as when a sensor sends its value twice, the gardener may choose one from the list.
- A field has no more bits than `--max` plus `--zero` needs, so a percentage in a byte is found as seven bits. The bits above those aren't checked. `--max` is at most 99,999, and a reading has at most three decimals. The log has as many as the longest reading.
- A burst whose value comes to less than 0 or more than the table's `max`, or isn't valid BCD, isn't logged. A line on standard error counts the bursts that were left out, and the exit code is still 0.
- Without `--glance`, a reading belongs to the last burst that had begun by its second, however long before. It's refused if its burst has no majority, if no burst came before it, or if the capture had ended.
- With `--id-bits N`, each id is exactly the first N bits of its frame. `learn` exits with 2 unless N is from 1 to 255 and a reading has a name. Once the moisture's field is settled, it prints no table and exits with 1 if two names would share an id, one would have two, or the id would reach into that field.
- Without `--id-bits`, a probe's id is the fewest leading bits that tell the named probes apart, and the rest of that byte as far as the readings agree on it. It has to come before the moisture. A probe with another id is logged as `?`, but a stranger that shares those bits gets the name. With no names, all probes share one log.
- Every id is printed with a space between its bytes. `decode` reads one with or without them.
- A *sender* is the first N bits of a burst's winning frame. A burst with no majority has none, and is passed over.
- `inspect --id-bits N` takes N from 1 to 255. After the bursts, it lists the first 256 senders in the order first heard, each with its count of bursts and when the last began, over the whole capture. Then it prints `and more senders` if there were more. If N is more than the frame's size, it stops after the line that gives that size, and exits with 1.
- `learn --glance` exits with 2, before it reads the capture, unless it has `--id-bits` and a name on every reading.
- A *pairing* gives each name a different sender, and may leave senders over. It *fits* a field that gives every reading from the last burst of its name's sender that had begun by the reading's second, however long before. A field fits if any pairing fits it, even a field inside the id.
- With `--glance`, the first of these that applies is the answer, and only the last prints on standard output:
  - N is more than the frame's size, or over 256 senders had begun by the latest reading's second: exit 1.
  - A reading is over `--max`, after the capture's end, or before every sender's first burst: exit 1, naming the first such reading that was typed.
  - No field fits: exit 1.
  - Several fields fit and there's no `--choose`: exit 3. `--choose` picks a field, never a pairing, and exits with 2 if it's past the end of the list.
  - The id would reach into the field: exit 1.
  - Several pairings fit the field: exit 3. Each name in doubt gets a line, in the order first typed, with the senders that it has in some such pairing. They're in ascending order, with `or` between each two.
  - One pairing fits: the table has its names in the order first typed, and other senders are logged as `?`.
- A probe's name has letters, digits, `-` and `_`.
- A table takes at most 256 KB, with its blank line. `decode` reads no more of one, and `learn` refuses names that would need more.
- A table whose own last line has no line end is refused, with that line's number, as perhaps cut off. Its closing blank line is optional, and what follows that doesn't matter. So one that's cut just after a line can lose probes, which are then logged as `?`, or with no names.
- A malformed line stops a capture, with its number. What was logged before it stays printed.
