# pulsecode
pulsecode logs cheap wireless soil probes without their display. You give it a recording of their radio pulses, and a few numbers that you copied from the display. It works out the probes' code, finds the moisture in it, and prints a table that decodes any later recording.

## Some words
- A **capture** is the recording. It's text, with a line such as `500 2000` for each pulse: the microseconds that it was on, and then off. `#` or `;` begins a comment.
- A **frame** is the bits of a probe's message. It begins with the probe's **id**, and the run of bits that holds the moisture is its **field**.
- A probe sends its frame several times over, with a pause after each. Each is a **copy**, and together they're a **burst**. A burst gets one line in the log, and only if more than half of its copies agree.
- A **reading** is a number from the display and its time since the capture began, perhaps with a name: `0:05:00=42` or `beans@0:05:00=42.5`.
- A pulse is **odd** if it or its gap has a width that's no bit, and is too short to separate two copies. **Hiss** is the random pulses that a receiver makes between bursts.

## Try it
Build it with `stet build -o pulsecode`. Then make up an hour's capture of three beds, whose comments say what the display showed, and learn from three readings.

    $ ./pulsecode simulate --probes 3 > garden.txt
    $ ./pulsecode learn garden.txt beans@0:00:00=71 leeks@0:10:20=43 squash@0:00:40=33 > probes.txt
    pulsecode: logged 178 of 180 bursts; 2 had no majority
    $ head -n 16 probes.txt
    pulsecode table 1
    code       gap-width
    pulses-us  300-698
    gaps-us    600-1398 1414-2800
    silence-us 500000
    frame-bits 36
    moisture   21-27 high-first plain binary
    max        100
    probe      beans 10100111
    probe      leeks 00111100
    probe      squash 10101001

    time,probe,moisture,agreeing,copies
    0:00:00,beans,71,5,5
    0:00:20,leeks,48,5,5
    0:00:40,squash,33,5,5

That's your table, and then the log. If several fields had fit the readings, `learn` would have listed them and asked for another reading. `decode` uses the table on another capture, or on a live stream.

    $ ./pulsecode simulate --probes 3 --minutes 1440 --seed 2 | ./pulsecode decode probes.txt > day.csv
    pulsecode: logged 4290 of 4320 bursts; 30 had no majority

A reading belongs to the last burst that had begun by its second, so with several probes, note the time just as that probe's number updates. If your display shows all the beds at once, you can write them down together instead, and `--glance` works out which probe is which. It needs a name on every reading, and the size of an id. `inspect` shows each burst's bits, and helps you find a size that lists each probe once.

    $ ./pulsecode inspect garden.txt --id-bits 8 | tail -n 3
    sender 10100111  bursts 59  last 0:59:00
    sender 00111100  bursts 59  last 0:59:20
    sender 10101001  bursts 60  last 0:59:40
    $ ./pulsecode learn garden.txt --glance --id-bits 8 beans@0:05:50=69 leeks@0:05:50=46 squash@0:05:50=31 > probes.txt
    pulsecode: logged 178 of 180 bursts; 2 had no majority

## With your own probes
It knows pulse-width, gap-width and Manchester codes, in frames of 8 to 256 bits, with or without a stop pulse after each copy. `learn` and `inspect` read the capture several times, so they need a file. These options of `learn` describe your probes:

| Option | What it says | Default |
|-|-|-|
| `--max N` | The display shows at most N. | 100 |
| `--zero N` | The probes send N more than the display shows. With 20, a 98 is logged as 78. | 0 |
| `--silence TIME` | This much quiet ends a burst. | 500ms |
| `--id-bits N` | An id is the first N bits of a frame. | guessed |
| `--choose N` | Of several fields that no reading tells apart, use the Nth. | |

It exits with 1 for a capture, table or reading that it can't use, 2 for a wrong option or a file that it can't read, 3 when it needs another reading or glance, and 101 as soon as its output is lost, as on a full disk.

A year of one probe's pulses (870 MB) takes 2 or 3 seconds to decode and about 10 to learn from. Learning takes about three times as long if the capture is mostly hiss. However long the capture is, learning takes up to 1.7 MB of memory, and `--glance` about 12 KB more for each reading. Decoding takes about 1 MB, or 6 MB with the worst table.

## Limits
**The number can be wrong.**
- A wrong field can fit a few readings, if a probe has an offset that `--zero` doesn't give. Give several readings, from wet soil to dry, and check the log against the display later. If they differ, find the offset from `inspect`'s bits, and learn again with `--zero`.
- The bits above `--max` plus `--zero` aren't checked, so by default 130 is logged as 2. Widen `moisture` in the table, as from `9-15` to `8-15`, to leave such values out. If the display really goes that high, raise `--max`.
- A `zero` line that you add above the table's blank line doesn't widen `moisture`. Check that it has enough bits for `max` plus `zero`, or learn again with `--zero`.

**The name can be wrong.**
- Without `--id-bits`, an id is a guess. If your probes' frames begin alike and you name only one, the others get its name. Compare them with `inspect`, and give `--id-bits` enough bits to tell them apart.
- If the id comes after the moisture, earlier bits such as a temperature are taken for it, and names can swap with no warning. Check with `inspect` that each bed's first bits never change. If they do, leave the names off, or capture one probe at a time.
- If the display caught a burst that your receiver missed or spoiled, a glance is compared with an older one. It may then fit no field, or another probe that had the same number. Glance again, and use that in its place.

**Copies can be miscounted.**
- A badly wrecked copy may be taken for hiss, so the rest can win without it. In a pulse-width or gap-width code, a copy always counts if it has a pause on each side, exactly a frame's bits with no overlong pulse among them, and at most half of its pulses odd. So does hiss that looks like that. Distrust a line with fewer `copies` than your probe sends, and move the receiver closer.
- A first or last copy that fades to under half a frame looks like stray pulses, and isn't counted. The same remedy applies.
- Stray pulses just beside a faded copy that has room for their bits are taken for part of it. That can move the burst's time by up to a copy's length.
- Copies with no pause between them are read as one long frame, with 1 of 1 copies. So a flipped bit is logged, and over 256 bits can't be read at all. Pick one copy's field with `--choose` and distrust a sudden jump, or put a pause after each copy in the capture.

**Bursts can be lost.**
- Hiss, a hum or a busier sensor can hide your probe, and the refusal may then blame your readings. See whether `inspect` shows a burst when the display updates. If not, capture again with the receiver closer, its gain lower, or the other sensor off.
- A table from a quiet capture can lose bursts in hiss. It helps to learn again from the hissy capture.
- A probe can be left out, uncounted, if its pulses are stretched by over 100 us, or its clock is much slower or faster than the others'. Check that `inspect --id-bits N` lists every bed. Move the receiver, widen the table's ranges, or learn a table from a capture of that probe alone.

**Some input can't be used as it is.**
- A separate preamble of over half a frame before each copy counts as a damaged copy, so no burst has a majority. Take it out of the capture.
- A few Manchester frames can pass for a pulse-width code. Learn from a longer capture, with more different values in it.
- A table and a capture can't share one pipe, since `decode /dev/stdin` would lose the capture's start. Keep the table in a file.

## What's proved
`stet prove` proves the following for every input, taking Stet's own library as correct. The proofs are about the bits as they were read, and can't show that a reading's time finds the burst that your display was showing.

**Your readings come back.** A reading is matched to the last burst that had begun by its second. With the table that `learn` prints, each reading's burst is logged with the number that you typed, and the name if you gave one. A reading is called unusable just if it's over `--max`, is after the capture's end, or isn't matched to a burst with a majority.

**It doesn't guess.** If several fields fit, there's no table unless you use `--choose`. The list that you get has just the fields that fit. A field is only left out of account if it has a bit worth more than `--max` plus `--zero`, or is another name for a plainer field.

**Other numbers are right too,** without `--glance` or `--choose`. Suppose that your probe uses a field of up to 32 bits: in either order, plain or inverted, in binary or decimal digits. Suppose too that `--max` and `--zero` are right, each reading is what its burst sent, and one has all of the display's decimals. Then the table agrees with the display on every frame that shows from 0 to `--max`. If you get a list instead, one of its fields does.

**A line needs a majority.** A burst gets one line if it has a winning frame whose number, less the table's `zero`, is from 0 to `max`. Otherwise it's counted and gets none. For the vote, the pulses are cut into pieces, and with good reception each piece is one copy.
- A winner has more than half of the copies, counting damaged ones, and more than half of the bits that aren't noise. No such majority is missed among up to 64 undamaged copies.
- A piece with an odd pulse inside it never votes, and no copy is counted in two bursts. No burst ends before the table's silence has passed or the capture has ended.
- No piece of over half a frame is left out. What's dropped at one time adds up to under half a frame.
- Pieces that add up to under half a frame make no burst. If they follow a burst's last copy and are no part of it, they leave that burst as it was, and a whole copy after its silence starts a new burst without them.
- In a pulse-width or gap-width code, a frame's worth of pulses counts as one wrecked copy if none is overlong, one before the last is odd, and at most half are odd. With no odd pulse, it never does.

**A name goes by its id.** A line only has a name if its frame begins with that name's id. With `--id-bits N`, each id has N bits and a name that you gave, and begins the frame of every reading with that name.

**A glance's table is its only answer.** Each reading is compared with each probe's last burst that had a majority and had begun by its second. If a table is printed, exactly one way of giving the names different probes fits its field, and the table has that one, whatever order the readings are in. The probes that are found for a name in doubt are just those that it could be.

**A table reads back.** The lines that `learn` prints have your `--zero`, and read back as exactly the table that it logs with. `decode` logs with the table that it read, by the same code.

**Each pulse takes no more memory.** It takes no new memory to add a pulse to the histograms, to a code's trial or to a burst, to match a burst to a reading, or to count it for its probe. What's kept from one pulse to the next has a fixed size. A capture is read a chunk at a time, and no line is read past a table's first 256 KB.

**It doesn't crash.** `learn`, `decode` and `inspect` can't overflow, index out of range or panic, whatever the capture or the table holds. Two things are checked as they run instead: that no count passes 2^56, which would take 2^55 lines, and that a winning frame is long enough for `--id-bits`. `simulate` checks four facts about its own frames in that way.

## What's only tested
`stet test --scripts` runs the tests. Those of the whole command are in src/end_to_end/, with a file for each subject. They compare the capture's parser with a plain one, `learn` with a search on paper, `--glance` with trying every pairing, and the log with the simulated display over ten days in each code. The whole program's memory is only measured, by `slow/memory.sh ./pulsecode`. No real radio has been tried.

These jobs are tested and not proved:
- **Reading a capture:** its numbers, and skipping a byte-order mark or half a last line.
- **Finding the code and the frame's size,** also in hiss, for far beds and for close widths, and which bits the pulses stand for.
- **Finding the copies:** cutting the capture at its pauses, taking hiss for noise, joining the parts of a faded copy and leaving out noise before it, wrecked copies with sync or stop pulses, and whether a damaged Manchester copy is noise or how many bits it had.
- **Passing bursts on:** that the table has your `--silence`, that a burst does end after it, and that each is handed on once and in order.
- **Settling the names:** that names which can be told apart are accepted, that a glance with one answer does get its table and one with several fields their list, the order of names and refusals, and the limit of 256 probes in a glance.
- **A table's file:** splitting it into lines, a `zero` that's added by hand, that `learn` and `decode` agree on its size limit, and that one that's cut off at any byte is refused or logs nothing wrong.
- **The commands:** their messages, lists and exit codes, `inspect`'s counts and times, that they finish, that lost output stops them, and that a glance at 256 probes fits on the stack.
