# pulsecode
Works out a wireless soil probe's pulse code from its on and off durations, finds the moisture in it from a few readings that you copy from the display, and then logs the probe without the display.

Build it with `stet build -o pulsecode`.

## Try it
Make up an hour's capture of three beds. Its comments say what the display showed.

    ./pulsecode simulate --probes 3 > garden.txt

Give `learn` some readings. Each is the time since the capture began, and the number on the display.

    $ ./pulsecode learn garden.txt 0:00:20=48 0:10:20=43 0:20:20=38
    pulsecode: 2 fields fit every reading:
      1. bits 21-27 high-first plain binary
      2. bits 22-27 high-first plain binary
    Please add another reading, unlike the ones you gave, such as one from just after watering.
    If no reading tells them apart, lower --max or pick one with --choose.

A wetter reading settles it. With several probes, name each one, so that the log can tell them apart.

    $ ./pulsecode learn garden.txt beans@0:00:00=71 leeks@0:10:20=43 squash@0:00:40=33 > probes.txt
    pulsecode: logged 178 of 180 bursts; 2 had no majority
    $ head -n 16 probes.txt
    pulsecode table 1
    code       gap-width
    pulses-us  300-698
    gaps-us    600-1398 1414-2800
    silence-us 500000
    frame-bits 36
    moisture   21-27 high-first plain binary
    max        100
    probe      beans 10100111
    probe      leeks 00111100
    probe      squash 10101001

    time,probe,moisture,agreeing,copies
    0:00:00,beans,71,5,5
    0:00:20,leeks,48,5,5
    0:00:40,squash,33,5,5

That file is now your table. `decode` uses it on another capture, or on a live stream, and prints just the log. `inspect` shows a capture's widths, its code and the bits of each burst.

    ./pulsecode simulate --probes 3 --minutes 1440 --seed 2 | ./pulsecode decode probes.txt > day.csv
    ./pulsecode inspect garden.txt

## A glance at the display
If your display shows several beds at once, write them all down together, and `--glance` works out which probe is which. It needs a name on every reading, and `--id-bits N`: a *sender* is the first N bits of a burst's winning frame. To pick N, look for one that gives each probe one sender. `inspect` lists the first 256.

    $ ./pulsecode inspect garden.txt --id-bits 8 | tail -n 3
    sender 10100111  bursts 59  last 0:59:00
    sender 00111100  bursts 59  last 0:59:20
    sender 10101001  bursts 60  last 0:59:40
    $ ./pulsecode learn garden.txt --glance --id-bits 8 beans@0:05:50=69 leeks@0:05:50=46 squash@0:05:50=31 > probes.txt
    pulsecode: logged 178 of 180 bursts; 2 had no majority
    $ grep '^probe' probes.txt
    probe      beans 10100111
    probe      leeks 00111100
    probe      squash 10101001

Each name gets a different sender, and each reading is compared with that sender's last burst that had begun by its time. Other senders, such as next door's, are logged as `?`. If the readings leave a name in doubt, there's no table, and you get lines such as `leeks could be 00111100 or 10100111`. Add another glance, from a time when those beds differ. At most 256 senders may have been heard by your latest reading.

## A probe that sends more than it shows
If your probe sends 98 when its display shows 78, give `learn` the option `--zero 20`, with or without `--glance`. `learn` doesn't search for that number, and one number serves all the probes in a table. It's a whole number from 0, the default, and with `--max` it may add up to 99,999. It counts whole units, so with one decimal, a field of 625 shows as 42.5.

Readings, `--max`, the table's `max` and the log all stay in the display's numbers. A burst that comes to less than 0 or more than `max` isn't logged, and is counted with those that the display can't show. The table gets one more line, unless the number is 0:

    moisture   21-27 high-first plain binary
    zero       20
    max        100

It's printed before `max`, so a table that's cut off can't lose it and still be read. By hand, you can put it anywhere after `moisture`, such as at the table's end. That's above the blank line, since `decode` reads no further. A second `zero`, or one without a whole number from 0 to 99,999, is refused.

## With your own probes
A capture is text with a line for each pulse, such as `500 2000`: the microseconds on, and then off. `#` or `;` begins a comment. A byte-order mark at the start is skipped, and so is a last line that stops after its first number. `learn` and `inspect` read it several times, so they need a file.

Without `--glance`, a reading belongs to the last burst that had begun by its time. So with several probes, note the time just as that probe's number updates. Readings may have decimals, as in `0:05:00=42.5`. `--max` is the largest number that the display can show (100), and `--silence` is how much quiet ends a burst (500ms). `--id-bits N` makes each named probe's id the first N bits of its frame.

If you edit a table, end its last line. `decode` refuses one that has no line end there, since it may have been cut off.

It knows pulse-width, gap-width and Manchester codes, in frames of 8 to 256 bits, with or without a stop pulse. It tells apart widths that differ by 40% or more, through 10% of jitter, and one table serves near and far beds whose 500 us pulses arrive up to 100 us long or short. It exits with 1 for a capture, table or reading that it can't use, 2 for a wrong option or a file that it can't read, 3 when it needs another reading or glance, and 101 as soon as its output is lost, as on a full disk.

A year of one probe's pulses (870 MB) takes 2 or 3 seconds to decode and about 10 to learn from, in the same 1 MB or so of memory as an hour's. A capture that's mostly hiss takes about three times as long to learn from as a clean one of its size. `--glance` takes about 12 KB more for each reading, however many senders there are.

## Limits
- **An id is a guess without `--id-bits`.** If your probes' frames all begin alike and you name only one, the others are logged under its name. Compare their frames with `inspect`, and give `--id-bits` enough bits to tell them apart.
- **A glance can be compared with an older burst.** If the display caught a burst that your receiver missed or spoiled, the reading is compared with an older one, so glance again. Use the new glance in place of the old one, which may fit no field, or fit another sender that had the same number.
- **The bits above `--max` plus `--zero` aren't checked,** so by default 130 can be logged as 2. Widen `moisture` in the table by hand, as from `9-15` to `8-15`, and such values are left out of the log. If the display really goes that high, raise `--max`.
- **A `zero` that you add by hand doesn't widen `moisture`.** Check that it has enough bits for `max` plus `zero`, or learn again with `--zero`.
- **A copy that's too badly wrecked isn't counted,** so the rest can win without it. In a pulse-width or gap-width code, a copy always counts if it has a pause on each side, exactly a frame's number of bits with no overlong pulse among them, and no more than half of its pulses odd. Beyond that, and in Manchester code, it may be taken for hiss. Hiss that happens to meet that rule counts as a copy. Distrust a line with fewer `copies` than your probe sends, and move the receiver closer.
- **Stray pulses just beside a faded copy are taken for part of it,** if it has room for their bits. That can move the burst's time by up to a copy's length.
- **A first or last copy that fades to under half a frame isn't counted,** since it looks like stray pulses.
- **A separate preamble of over half a frame before each copy can't be learned.** It counts as a damaged copy, so no burst has a majority. No option helps, so it has to be taken out of the capture.
- **A few Manchester frames can pass for pulse-width.** Learn from a longer capture, with more different values in it.
- **A probe with an offset isn't always refused.** Without the right `--zero`, a wrong field can fit a few readings. Give several, from wet soil to dry, and check the log against the display later. If they differ, find the offset from `inspect`'s bits, and learn again with `--zero`.
- **Hiss, a hum or a busier sensor can still hide your probe,** and the refusal may then blame your readings. See whether `inspect` shows a burst when the display updates. If not, capture again with the receiver closer to the probe, its gain lower, or the other sensor off.
- **A probe whose timing is further from the others' can be left out, uncounted.** That's one whose pulses are stretched by over 100 us, or whose clock is much slower or faster. Check that `inspect --id-bits N` lists every bed. Move the receiver, widen the table's ranges by hand, or learn that probe its own table from a capture of it alone.
- **An id that comes after the moisture can swap the beds' names,** with no warning, since bits before it, such as a temperature, are taken for the id. Check with `inspect` that each bed's first bits never change. If they do, leave the names off your readings, or capture one probe at a time.
- **Copies with no pause between them are read as one long frame, and get no vote.** Each line then has 1 of 1 copies, so a flipped bit is logged, and over 256 bits can't be read at all. Pick one copy's field with `--choose` and distrust a sudden jump, or put a pause after each copy in the capture.
- **A table and a capture can't share one pipe.** `decode /dev/stdin` would lose the capture's start. Keep the table in a file.

## What's proved
These follow the ten rules in NOTES.md, and hold with any `--zero`. The proofs take Stet's own library as correct. Items 1, 2 and 8 are about `learn` without `--glance`, and item 9 says what's proved with it. A *field* is the run of bits in a frame that a table reads the moisture from.

Three gaps are shared by several rules:
- **The proofs are about the bits as they were read.** It's only tested that `learn` finds your probe's real code and frame size, and that each pass over a capture hands on every burst, once and in order.
- **A reading is matched by its time.** Nothing proves that this finds the burst that your display was showing. If your receiver missed that one, an older burst or another probe's is used.
- **Only the field's own bits are checked against `max`.** If your probe sends more than `--max` plus `--zero`, the log can have a wrong number. By default, 130 is logged as 2, and with `--zero 20`, so is 150.

1. **Your readings.** A reading is matched to the last burst that had begun by its second. With the table that `learn` prints, that burst is logged with the number that you typed, and the name if you gave one. A reading is called unusable just if it's over `--max`, is after the capture's end, or has no such burst or one with no majority.
2. **No guessing.** Suppose that your probe really uses a field of up to 32 bits, in a style that NOTES.md lists. Suppose too that `--max` and `--zero` are right, that each reading is what its matched burst sent, and that one has all of the display's decimals. Then, unless you use `--choose`, a table that's learned gives what the display shows for every frame that shows from 0 to `--max`, even one that you gave no reading for. If several fields fit, there's no table. Each field on the list that you get gives every reading, and one of them would make such a table. A field that fits is only left off if it has a bit that's worth more than `--max` plus `--zero`, or is another name for a plainer field. *Only tested:* printing that list.
3. **The vote.** A burst gets one line if it has a winning frame whose field gives a number from 0 to `max`, and otherwise none. NOTES.md says what a piece, an odd width, a scrap, noise and a damaged copy are.
   - A winner has more than half of the copies, counting the damaged ones, and more than half of the bits that aren't noise. No such majority is missed among up to 64 undamaged copies.
   - A piece with an odd width inside it never votes, and no copy is counted in two bursts. No piece of over half a frame is left out, and the scraps that are dropped at any one time add up to under half a frame.
   - Scraps that add up to under half a frame make no burst. If they come after a burst's last copy and are no part of it, they leave that burst as it was, and a whole copy that begins once its silence has passed starts a new burst without them.
   - No burst ends before the table's silence has passed or the capture has ended. That it does end then isn't proved, and nor is it that the table has your `--silence`.
   - In a pulse-width or gap-width code, a run of pulses that has a frame's number of bits counts as just one wrecked copy if no pulse is overlong, one before the last is odd, and no more than half are odd. A run with no odd pulse never does.
   - *Only tested:* cutting the capture into those runs and passing each on, wrecked copies that have sync or stop pulses, which scraps are parts of one faded copy, noise before such a copy, which bits the pulses stand for, and how many bits a damaged Manchester copy had and whether it's noise.
4. **The table.** The lines that `learn` prints read back as exactly the table that it logs with, and `decode` logs with the table that it read, by the same code. *Only tested:* splitting the table's file into those lines, a `zero` line that's added by hand, and that `learn` and `decode` agree on the size limit.
5. **Memory.** It takes no new memory to add a pulse to the histograms, to a code's trial or to a burst, to match a burst to a reading or a glance, or to count its sender. The parser, a trial, the pulses that wait for a pause or for the squelch, the receiver, the list of senders and the log's counts each have a fixed size. A capture is only read a chunk at a time, and no line is read past a table's first 256 KB. *Only measured, by hand:* the whole program's memory. `slow/memory.sh ./pulsecode` does that for a year's capture, thousands of senders, a 300 MB line and a burst that never ends, which all take about 1 MB, and for the worst table, which takes 6 MB.
6. **No crash.** `learn`, `decode` and `inspect` can't overflow, index out of range or panic, whatever the capture or the table holds. *Checked as they run, and not proved:* that no count of lines, bits or copies passes 2^56, which would take a capture of 2^55 lines, and that a winning frame is long enough for `--id-bits`. `simulate` checks four facts about its own made-up frames in that way. *Only tested:* that the commands finish, and that pairing 256 senders fits on the stack.
7. **A cut table.** This is *only tested,* by cutting a printed table at each of its bytes, with and without a `zero`.
8. **Names.** With `--id-bits N`, each id in the table that `learn` prints has N bits and a name that you gave, and begins the frame of every reading with that name. A line only has a name if its frame begins with that name's id.
9. **A glance.** A *pairing* gives each name a different sender, and it *fits* a field that then gives every reading.
   - A reading is compared with each sender's last burst that had begun by its second. It's called unusable just if it's over `--max`, is after the capture's end, or has no such burst.
   - If a table is printed, exactly one pairing fits its field, and the table has that pairing's names and N-bit ids, whatever order the readings are in. It gives each reading, with its name, from that sender's burst.
   - Unless you use `--choose`, no table is printed if a second field fits. A list of fields has just those that fit. Both leave out the same fields as item 2's list. Item 2's promise about frames that had no reading isn't proved for a glance.
   - The senders that are found for a name are just those that it has in some pairing that fits.
   - *Only tested:* that a single pairing does get its table, and several fields their list, the order of the names and of the refusals, the refusal of over 256 senders, printing the names in doubt, and `inspect`'s counts and times.
10. **A zero.** The table that `learn` prints has your `--zero`, with or without `--glance`. A line's moisture is the field's number minus the table's `zero` whole units. If that's less than 0 or more than `max`, the burst is counted and not logged. That the log shows the same numbers as your display is proved for your own readings, and beyond them only on the terms of item 2.

## What's only tested
Besides what's marked above: the numbers that are read from a capture, the squelch, the clusters, that far beds and close widths are read, that a probe is found in hiss, that a byte-order mark and half a last line are skipped, that hiss is taken for noise, that lost output stops a command, that names which can be told apart are accepted, the messages and the exit codes.

The tests compare the capture's parser with a plain one, `learn` with a search on paper, `--glance` with trying every pairing, and the log with the simulated display over ten days in each code. No real radio has been tried.
