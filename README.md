# pulsecode
Works out a wireless soil probe's pulse code from its on and off durations, finds the moisture in it from a few readings that you copy from the display, and then logs the probe without the display.

Build it with `stet build -o pulsecode`.

## Try it
Make up an hour's capture of three beds. Its comments say what the display showed.

    ./pulsecode simulate --probes 3 > garden.txt

Give `learn` some readings. Each is the time since the capture began, and the number on the display.

    $ ./pulsecode learn garden.txt 0:00:20=48 0:10:20=43 0:20:20=38
    pulsecode: 2 fields fit every reading:
      1. bits 21-27 high-first plain binary
      2. bits 22-27 high-first plain binary
    Please add another reading, unlike the ones you gave, such as one from just after watering.
    If no reading tells them apart, lower --max or pick one with --choose.

A wetter reading settles it. With several probes, name each one, so that the log can tell them apart.

    $ ./pulsecode learn garden.txt beans@0:00:00=71 leeks@0:10:20=43 squash@0:00:40=33 > probes.txt
    pulsecode: logged 178 of 180 bursts; 2 had no majority
    $ head -n 16 probes.txt
    pulsecode table 1
    code       gap-width
    pulses-us  300-698
    gaps-us    600-1398 1414-2800
    silence-us 500000
    frame-bits 36
    moisture   21-27 high-first plain binary
    max        100
    probe      beans 10100111
    probe      leeks 00111100
    probe      squash 10101001

    time,probe,moisture,agreeing,copies
    0:00:00,beans,71,5,5
    0:00:20,leeks,48,5,5
    0:00:40,squash,33,5,5

That file is now your table. `decode` uses it on another capture, or on a live stream, and prints just the log. `inspect` shows a capture's widths, its code and the bits of each burst.

    ./pulsecode simulate --probes 3 --minutes 1440 --seed 2 | ./pulsecode decode probes.txt > day.csv
    ./pulsecode inspect garden.txt

## With your own probes
A capture is text with a line for each pulse, such as `500 2000`: the microseconds on, and then off. `#` or `;` begins a comment. `learn` and `inspect` read it several times, so they need a file.

A reading belongs to the last burst that had begun by its time. So with several probes, note the time just as that probe's number updates. Readings may have decimals, as in `0:05:00=42.5`. `--max` is the largest number that the display can show (100), and `--silence` is how much quiet ends a burst (500ms).

It knows pulse-width, gap-width and Manchester codes, in frames of 8 to 256 bits. It exits with 1 for a capture, table or reading that it can't use, 2 for a wrong option or a file that it can't read, 3 when it needs another reading, and 101 if its output was lost.

A year of one probe's pulses (870 MB) takes about 2 seconds to decode and 8 to learn from, in the same 1 MB or so of memory as an hour's.

## What's proved
- A field that's proposed or listed gives every reading exactly, from the frame that was matched to that reading.
- Of the fields that are searched, none that fits is left off the list, and one is proposed only if it's the only one or you chose it.
- A burst is logged only if more than half of its copies are the same frame. The vote finds any such majority in a burst of up to 64 undamaged copies.
- Adding a pulse to the histograms, or to a burst, allocates no memory.
- The code that parses a capture or a table can't overflow or index out of range, short of counting 2^63 lines.

## What's only tested
Those proofs start from frames and fields. Clustering, choosing the code, reading the bits, grouping copies into bursts, counting the damaged ones, matching a reading to its burst, reading a field's number and naming probes are only tested. So are the table's round trip and the printed log, which is compared with the simulated display over ten days in each code. Arithmetic outside the parsers is checked at run time. Memory was measured by hand, and no real radio has been tried.
