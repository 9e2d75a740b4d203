# Notes

## Rules that must always hold
1. A field is proposed only if it gives every reading that I copied from the display, exactly.
2. If several fields fit, I'm shown all of them and asked for another reading. The command never guesses.
3. A burst gives at most one line in my log, and only if more than half of its copies agree, counting damaged and wrecked ones. Noise between bursts that adds up to no copy never changes a line of my log.
4. The table that's printed decodes later captures just as it decoded the first.
5. However long the capture is, and however many senders it has, it takes the same memory.
6. No capture, however noisy or malformed, crashes the command.
7. Wherever a printed table is cut off, `decode` refuses it, or logs the same values and no wrong name.
8. With `--id-bits N`, a line has a probe's name only if its frame's first N bits are those of that probe's readings.
9. With `--glance`, a table is printed only if exactly one pairing fits its field, and its names are that pairing, in whatever order I type the readings.
10. With `--zero`, the log shows the same numbers as my display.

## Other rules

### Captures
- One UTF-8 byte-order mark at the very start is skipped. So is a last line that has just one number, perhaps with spaces, and no comment or line end. It adds no time.
- A malformed line stops a capture, with its number. What was logged before it stays printed.

### Finding the code
- One table has one code and one frame size, so a capture should hold one make of sensor. Every code that can be made of the four commonest pulses and the five commonest gaps is tried, on up to about a million pulses from all through the capture. The one that reads the most as undamaged frames of one size is kept, unless a Manchester code that comes close logs more. Manchester frames that all have the same number of pulses, and read equally well as a pulse-width code, are taken for one.
- Learning ignores pulses and gaps of over 131 ms, stretches whose pulses don't repeat themselves, and a width with under 1/128 of the pulses or gaps. `inspect`'s counts for each width leave those out, though they have about a twentieth of evenly spread hiss.
- If over half of a capture's pulses are too long or don't repeat themselves, learning looks again at just the bursts that repeat themselves closely for some twenty pulses.
- Two pulses or two gaps that are 40% or more apart, with up to 10% of jitter, are told apart. Closer ones may be, but never if their averages in the capture are within 30%.
- Probes whose 500 us pulses arrive up to 100 us long or short, with gaps that make up the difference, share one table.
- A table's ranges are centered between such probes, or after that second look narrowed from 40% to 20% either way, if that logs more of the capture: more lines, or else more agreeing copies, or else fewer bursts with no majority.

### Copies and noise
- A *pause* is an overlong gap, or the capture's start or end. A *stop pulse* has an odd width and an overlong gap, as written, even at the capture's end.
- In a pulse-width or gap-width code, the pulses from one pause to the next are one copy on the terms in README.md's limits. An odd pulse at either end may be a bit, or a sync or stop pulse, whichever makes a frame. An odd sync pulse counts toward the half that may be odd, and a stop pulse doesn't. Overlong pulses may come before or after the bits, and aren't counted.
- All other pulses are cut into *pieces*. A piece ends at a pause, at its fourth odd pulse, or at an overlong pulse or a stop pulse, which are no part of it and do no damage.
  - It's noise, and counts for nothing, if it has fewer than 8 bits or over a quarter of its pulses are odd.
  - Otherwise it's damaged if it has an odd pulse, even a sync pulse, or isn't a frame's size. That includes a copy that a stop pulse leaves a bit short, even in a frame of 8 bits. A sensor whose every copy is damaged can't be learned.
  - A *scrap* is a piece of under half a frame. It counts if it's part of a faded copy: neighboring pieces that have from half a frame to 4 bits over a whole one, and last no longer than a frame of the table's longest widths. The other scraps between one copy or silence and the next count if they add up to half a frame, or are between two copies of one burst. The rest are noise.
  - A burst's damaged pieces make one copy for each frame's worth of bits, to the nearest, and at least one for each piece of over half a frame.
- In Manchester code, the gap before a stop pulse, an overlong pulse or the capture's end is no part of the frame size that's learned. With a table, it's read as usual unless the bits before it are a whole frame, so a table may count it as one more bit. An odd gap there is damage.
- A Manchester frame whose bits are all the same is damaged, since it could be all ones or all zeros.

### Bursts and the log
- A burst's time is when its first piece that counts began. It's from the start of each capture, rounded down to a second.
- A burst ends once the silence, which may be from 1 ms to an hour, has passed since its last piece that counts. Noise doesn't hold it open, though a live stream's line waits until it's known to be noise. Two probes that send within the silence of each other share one vote.
- Copies agree only if every bit is the same. A tie gives no line, and a single clean copy gives one. No checksum is looked for, so an error in a burst's only copy, or the same error in most copies, is logged.
- Only the first 64 different frames in a burst can win its vote.
- A burst whose field isn't valid BCD, in a table that says BCD, isn't logged. A line on standard error counts all the bursts that were left out, and the exit code is still 0.

### Readings and fields
- A reading's burst may be any time before it.
- A reading has at most three decimals, and the log has as many as the longest reading.
- A field has no more bits than `--max` plus `--zero` needs, so a percentage in a byte is found as seven bits. A sensor whose display applies a curve has no field, though a wrong one can fit a few readings.
- `--zero` counts whole units, so with one decimal, 625 and `--zero 20` show 42.5. It isn't searched for, and serves all of a table's probes. Readings, `--max`, the table's `max` and the log are in the display's numbers.
- `learn` exits with 2, before it reads the capture, unless `--zero` is a whole number from 0, and `--max` plus `--zero` is at most 99,999.

### Names and ids
- A name has letters, digits, `-` and `_`. A probe whose id has no name is logged as `?`. With no names, all probes share one log.
- Without `--id-bits`, an id is the fewest leading bits that tell the named probes apart, and the rest of that byte as far as the readings agree on it. It has to come before the moisture.
- `--id-bits` is from 1 to 255, and for `learn` a reading has to have a name, or the exit code is 2. Once the field is settled, `learn` prints no table and exits with 1 if two names would share an id, one would have two, or the id would reach into that field.
- With `--id-bits N`, a *sender* is the first N bits of a burst's winning frame. A burst with no majority has none, and is passed over.
- After the bursts, `inspect --id-bits N` lists the first 256 senders in the order first heard, each with its count of bursts and when the last began, over the whole capture. Then it prints `and more senders` if there were more. If N is more than the frame's size, it stops after the line that gives that size, and exits with 1.

### Glances
- A *pairing* gives each name a different sender, and may leave senders over. It *fits* a field that gives every reading from its name's sender. A field fits if any pairing fits it, even a field inside the id.
- With `--glance`, the first of these that applies is the answer, and only the last prints on standard output:
  - There's no `--id-bits`, or a reading has no name: exit 2, before the capture is read.
  - `--id-bits` is more than the frame's size, or over 256 senders had begun by the latest reading's second: exit 1.
  - A reading is over `--max`, after the capture's end, or before every sender's first burst: exit 1, naming the first such reading that was typed.
  - No field fits: exit 1.
  - Several fields fit and there's no `--choose`: exit 3. `--choose` picks a field, never a pairing, and exits with 2 if it's past the end of the list.
  - The id would reach into the field: exit 1.
  - Several pairings fit the field: exit 3. Each name in doubt gets a line, in the order first typed, such as `leeks could be 00111100 or 10100111`. Its senders are in ascending order.
  - One pairing fits: the table has its names in the order first typed.

### Tables
- A table ends at its first blank line, which is optional, and what follows doesn't matter. It takes at most 256 KB, with that line. `decode` reads no more of one, and `learn` refuses names that would need more.
- A table whose own last line has no line end is refused, with that line's number, as perhaps cut off. One that's cut just after a line can lose probes, which are then logged as `?`, or with no names.
- Unless N is 0, `learn --zero N` prints `zero N` just before `max`. Every table needs its `max`, so one that's cut off can't lose its `zero` and still be read.
- `decode` takes one `zero` line anywhere between `moisture` and the table's end, with a whole number from 0 to 99,999, whatever `max` is. It refuses a second one, or any other number, with that line's number.
- An id is printed with a space between its bytes. `decode` reads one with or without them.
