# Reviews

## 2027-01-07, of 7c0c2c3
Two bugs, both with noise between bursts. None was found in `--zero`, `--glance`, the parsers or the table.

### What I tried
- 2,500 made-up clean sensors, in each code, with frames of 24 to 256 bits, jitter and stretched pulses. All were learned and logged exactly.
- 2,500 more with sync and stop pulses, preambles, blips, a stretched first pulse or a coarse timer. None logged a wrong value. About 5% were refused, nearly all for a stretched first pulse, a coarse timer, or a header in place of the pause.
- 1,500 gardens with `--zero`, in every style, with decimals and with or without `--glance`, against the display and then through `decode`. Ten had two fields that fit, and the rest were exact.
- Four kinds of hiss, for up to four and a half hours, and a glance of 256 probes that all show the same number.
- Odd `--zero` values, pipes, links, folders, CR LF, a doubled table, swapped files, a full disk, and a year's capture (8 s to learn, 3 s to decode, about 1 MB).

### Bug 1: `learn` can't find a flawless probe in hiss, and blames the readings
Save this as hiss.py. It fills each silence with random widths, and leaves every copy and its pauses alone.

    import random, sys
    random.seed(1)
    for line in sys.stdin:
        if line[0] == '#': continue
        on, left = map(int, line.split())
        gap = min(left, 20000)
        while left - gap > 50000:
            print(on, gap)
            left -= gap
            on, gap = random.randint(20, 1000), random.randint(20, 1000)
            left -= on
        print(on, left)

Then run:

    ./pulsecode simulate --damage 0 --minutes 20 > quiet.txt
    python3 hiss.py < quiet.txt > hiss.txt
    ./pulsecode learn quiet.txt 0:00:00=71 0:10:00=66 0:18:00=62 > table.txt
    ./pulsecode learn hiss.txt 0:00:00=71 0:10:00=66 0:18:00=62

**Right:** a gap-width table of 36 bits, and 20 lines, as from quiet.txt. NOTES.md says that learning ignores stretches whose pulses don't repeat themselves. The bursts are readable: `decode table.txt hiss.txt` logs all 20, each with 5 of 5 copies.

**Seen:** exit 1, with `reading 0:00:00=71: its burst has no majority, so use another reading`. The other readings get the same answer. `inspect hiss.txt` has some 60,000 pulses in its counts of widths, where the probe sent 3,700, and says `code: transitions, in frames of 8 bits`.

It happens in all three codes, and with hiss of up to 200, 500, 2,000 or 3,000 us. It also happens with exponential widths (a mean of 300 us), for a probe that sends every ten minutes. Hiss that's spread as in the tests, over many doublings, was always learned through.

### Bug 2: noise that's no copy holds a burst open, so good bursts are lost or get the wrong time
Two probes send 0.8 s apart, with nine stray pulses halfway between them. table.txt is from bug 1.

    b() { ./pulsecode simulate --damage 0 --probes 2 --minutes 1 | grep -v '#' | sed -n "$1" | sed "\$s/ .*/ $2/"; }
    { b 1,185p 400000; yes '500 1000' | head -n 8; echo '500 400000'; b 186,370p 9000000; } > scrap.txt
    ./pulsecode decode table.txt scrap.txt

**Right:** `0:00:00,71,5,5` and `0:00:01,48,5,5`, as with plain silence between them. NOTES.md says that a burst ends once the silence (500 ms) has passed since its last *copy*, and rule 3 says that hiss leaves the log alone unless it's a copy. Eight bits of a 36-bit frame count as no copy.

**Seen:** no lines, and `logged 0 of 1 burst; 1 had no majority`. `inspect` shows one burst of 10 copies, so the stray pulses weren't counted as one.

Such noise also moves a burst's time, with no warning. `decode table.txt hiss.txt` logs the burst of 0:03:00 as `0:02:59,70,5,5`.

### For the owner to decide
README.md or NOTES.md names each of these gaps. I tried them, and they could hurt. The first five give a wrong log with exit code 0 and no warning.

1. **A `zero` at the end of the saved file is ignored.** After `learn … > probes.txt`, `echo 'zero 20' >> probes.txt` lands below the log, and 78 is still logged as 98. The ticket wants to "just add it to the end of a table by hand", and the README says of that file that it "is now your table".
2. **A number that's too high is logged as a low one.** With the default `--max`, a probe that sends 130 is logged as 2. So is 150 with `--zero 20`. A flooded bed looks dry.
3. **A glance can give a bed's name to next door's probe.** Beans went from 78 to 77 in a burst that was spoiled, and a stranger was at 77. The table named the stranger `beans`, and logged the real beans as `?`.
4. **Without `--id-bits`, a stranger can get a name.** A second probe whose id began with the same byte had its 9 logged as `beans`.
5. **A wrong copy wins if the others are wrecked badly enough.** Two copies of 78, each with 9 of its 17 pulses odd, and one with a flipped bit gave `0:00:00,14,1,1`.
6. **Hiss can count as copies.** With `simulate --code pulse-width`, bug 1's hiss made `decode` lose 1 of the 20 bursts, put others up to 2 s early, and report 663 with no majority. With `--code transitions` it lost 6.
7. **A table that's cut just after `max` mixes the beds.** All three probes are then logged in one column, with no names.
8. **Two probes that send together share a vote.** Five copies of 78 and three of 41 logged only the 78, and nothing counted the loss.
9. **Readings with no decimals can lose the display's.** For a BCD probe in tenths, with 78.0 typed as 78 and so on, 42.5 was logged as 42.
10. **Two refusals blame the readings.** A separate preamble of over half a frame gets `use another reading`, though none would do. Three Manchester frames that pass for pulse-width (5 of 1,500 tries) get `check their times and values`.

A `zero` that's added by hand to too narrow a field was harmless in my tries: those bursts were left out, and counted.
