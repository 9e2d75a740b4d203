# Reviews

## 2027-01-07, of 7c0c2c3
Two bugs, both with noise between bursts. None was found in `--zero`, `--glance`, the parsers or the table.

### What I tried
- 2,500 made-up clean sensors, in each code, with frames of 24 to 256 bits, jitter and stretched pulses. All were learned and logged exactly.
- 2,500 more with sync and stop pulses, preambles, blips, a stretched first pulse or a coarse timer. None logged a wrong value. About 5% were refused, nearly all for a stretched first pulse, a coarse timer, or a header in place of the pause.
- 1,500 gardens with `--zero`, in every style, with decimals and with or without `--glance`, against the display and then through `decode`. Ten had two fields that fit, and the rest were exact.
- Four kinds of hiss, for up to four and a half hours, and a glance of 256 probes that all show the same number.
- Odd `--zero` values, pipes, links, folders, CR LF, a doubled table, swapped files, a full disk, and a year's capture (8 s to learn, 3 s to decode, about 1 MB).

### Bug 1: `learn` can't find a flawless probe in hiss, and blames the readings
Save this as hiss.py. It fills each silence with random widths, and leaves every copy and its pauses alone.

    import random, sys
    random.seed(1)
    for line in sys.stdin:
        if line[0] == '#': continue
        on, left = map(int, line.split())
        gap = min(left, 20000)
        while left - gap > 50000:
            print(on, gap)
            left -= gap
            on, gap = random.randint(20, 1000), random.randint(20, 1000)
            left -= on
        print(on, left)

Then run:

    ./pulsecode simulate --damage 0 --minutes 20 > quiet.txt
    python3 hiss.py < quiet.txt > hiss.txt
    ./pulsecode learn quiet.txt 0:00:00=71 0:10:00=66 0:18:00=62 > table.txt
    ./pulsecode learn hiss.txt 0:00:00=71 0:10:00=66 0:18:00=62

**Right:** a gap-width table of 36 bits, and 20 lines, as from quiet.txt. NOTES.md says that learning ignores stretches whose pulses don't repeat themselves. The bursts are readable: `decode table.txt hiss.txt` logs all 20, each with 5 of 5 copies.

**Seen:** exit 1, with `reading 0:00:00=71: its burst has no majority, so use another reading`. The other readings get the same answer. `inspect hiss.txt` has some 60,000 pulses in its counts of widths, where the probe sent 3,700, and says `code: transitions, in frames of 8 bits`.

It happens in all three codes, and with hiss of up to 200, 500, 2,000 or 3,000 us. It also happens with exponential widths (a mean of 300 us), for a probe that sends every ten minutes. Hiss that's spread as in the tests, over many doublings, was always learned through.

### Bug 2: noise that's no copy holds a burst open, so good bursts are lost or get the wrong time
Two probes send 0.8 s apart, with nine stray pulses halfway between them. table.txt is from bug 1.

    b() { ./pulsecode simulate --damage 0 --probes 2 --minutes 1 | grep -v '#' | sed -n "$1" | sed "\$s/ .*/ $2/"; }
    { b 1,185p 400000; yes '500 1000' | head -n 8; echo '500 400000'; b 186,370p 9000000; } > scrap.txt
    ./pulsecode decode table.txt scrap.txt

**Right:** `0:00:00,71,5,5` and `0:00:01,48,5,5`, as with plain silence between them. NOTES.md says that a burst ends once the silence (500 ms) has passed since its last *copy*, and rule 3 says that hiss leaves the log alone unless it's a copy. Eight bits of a 36-bit frame count as no copy.

**Seen:** no lines, and `logged 0 of 1 burst; 1 had no majority`. `inspect` shows one burst of 10 copies, so the stray pulses weren't counted as one.

Such noise also moves a burst's time, with no warning. `decode table.txt hiss.txt` logs the burst of 0:03:00 as `0:02:59,70,5,5`.

### For the owner to decide
README.md or NOTES.md names each of these gaps. I tried them, and they could hurt. The first five give a wrong log with exit code 0 and no warning.

1. **A `zero` at the end of the saved file is ignored.** After `learn … > probes.txt`, `echo 'zero 20' >> probes.txt` lands below the log, and 78 is still logged as 98. The ticket wants to "just add it to the end of a table by hand", and the README says of that file that it "is now your table".
2. **A number that's too high is logged as a low one.** With the default `--max`, a probe that sends 130 is logged as 2. So is 150 with `--zero 20`. A flooded bed looks dry.
3. **A glance can give a bed's name to next door's probe.** Beans went from 78 to 77 in a burst that was spoiled, and a stranger was at 77. The table named the stranger `beans`, and logged the real beans as `?`.
4. **Without `--id-bits`, a stranger can get a name.** A second probe whose id began with the same byte had its 9 logged as `beans`.
5. **A wrong copy wins if the others are wrecked badly enough.** Two copies of 78, each with 9 of its 17 pulses odd, and one with a flipped bit gave `0:00:00,14,1,1`.
6. **Hiss can count as copies.** With `simulate --code pulse-width`, bug 1's hiss made `decode` lose 1 of the 20 bursts, put others up to 2 s early, and report 663 with no majority. With `--code transitions` it lost 6.
7. **A table that's cut just after `max` mixes the beds.** All three probes are then logged in one column, with no names.
8. **Two probes that send together share a vote.** Five copies of 78 and three of 41 logged only the 78, and nothing counted the loss.
9. **Readings with no decimals can lose the display's.** For a BCD probe in tenths, with 78.0 typed as 78 and so on, 42.5 was logged as 42.
10. **Two refusals blame the readings.** A separate preamble of over half a frame gets `use another reading`, though none would do. Three Manchester frames that pass for pulse-width (5 of 1,500 tries) get `check their times and values`.

A `zero` that's added by hand to too narrow a field was harmless in my tries: those bursts were left out, and counted.

## 2027-01-08, of d8a8ccf
Five more bugs. The code is the same as in the review above, so its bugs and gaps still stand.

### What I tried
- 5,880 captures of three probes with close widths, heavy jitter, or clocks that differ or drift, and probes whose pulses are stretched by different amounts (bugs 1 and 3).
- Probes that send every 10 to 60 minutes, in up to three days of hiss (bug 4).
- 1,800 probes with an offset and no `--zero` (bug 2).
- 12,000 captures of one to eight bursts, with each table that was learned then tried on every value from 0 to 100. Five were wrong (gap 13).
- 24,000 bursts with wrecked copies, with and without sync and stop pulses, in frames of 8 to 256 bits. I found no fault in the count of copies.
- Manchester stop pulses at five distances, a mains hum, a second make, and an id after the moisture.
- Names in other scripts, odd `--silence` values, closed standard streams, and a capture that `learn` appends to.

### Bug 1: a bed vanishes if its pulses arrive a little shorter than the others'
A receiver stretches a near probe's pulses and shrinks a far one's. Here that's by 70 us in 500, and no copy is damaged.

    ./pulsecode simulate --damage 0 --probes 3 > even.txt
    awk '/#/ { by = /leeks/ ? -70 : 70 } !/#/ { $1 += by; $2 -= by } 1' even.txt > far.txt
    ./pulsecode learn far.txt 0:00:00=71 0:10:00=66 0:00:40=33
    ./pulsecode learn far.txt beans@0:00:00=71 leeks@0:10:20=43 squash@0:00:40=33

**Right:** 180 lines from each. The probes are one make, with one code and one frame size. One table can read them all: the one that's learned from even.txt logs all 180 bursts of far.txt, each with 5 of 5 copies.

**Seen:** the first exits with 0 and says `logged 120 of 120 bursts`. The leeks' 60 bursts aren't logged or counted, and `inspect --id-bits 8` doesn't list their sender. The second exits with 1 and says `no field gives every reading, so check their times and values`. A glance is refused too.

It happens in all three codes, at 70, 80 and 100 us, but not at 60. A gap-width probe whose clock is 30% slower than another's vanishes in the same way.

### Bug 2: a probe with an offset can get a wrong table, where NOTES.md says it's refused
This is the ticket's probe, whose display shows 20 less than it sends, before the gardener knows to give `--zero`.

    ./pulsecode simulate --damage 0 > quiet.txt
    ./pulsecode learn quiet.txt 0:10:00=46
    ./pulsecode learn quiet.txt 0:00:00=51 0:03:00=50

**Right:** no table. NOTES.md says that a sensor with "an offset that `--zero` doesn't give, has no such field, and is refused".

**Seen:** exit 0 and a full log from each, with no warning. The display falls from 51 to 22 in that hour. The first table reads the id as the moisture, and always logs 46. The second reads the temperature, and logs 50 to 53.

With random probes and this offset, 14 of 150 got a wrong table from one reading, 4 from two, and none from three. An offset of 64 is worse: 40 of 150 from three readings. With 41, 23 and 55, it logs 78 as 14.

These fields do give every reading, as SPEC.md asks, so the owner may prefer to withdraw the promise.

### Bug 3: two widths that differ by 45% are taken for one
This flawless probe has gaps of 950 and 1,380 us, with the simulator's usual jitter.

    awk '!/#/ { gap = $2
      if (gap < 1400) $2 = int(gap * 0.95); else if (gap < 2800) $2 = int(gap * 0.69)
      owed += gap - $2; if (gap > 1e6) { $2 += owed; owed = 0 } } 1' quiet.txt > close.txt
    ./pulsecode learn close.txt 0:00:00=71 0:10:00=66 0:18:00=62

**Right:** a table of 36 bits, and 60 lines. NOTES.md only asks that two widths "differ by over 30%". They don't overlap: the short gaps run from 855 to 1,045 us, and the long ones from 1,242 to 1,517. A table with `gaps-us 600-1140 1141-2000` logs all 60.

**Seen:** exit 1, with `no field gives every reading, so check their times and values`. `inspect` shows one width of 1,151 us for both, and `frames of 184 bits`.

With 10% jitter, 36 of 120 random probes were refused when the widths were 33% apart, 2 at 40%, and none at 50%. Pulse-width codes fail in the same way.

### Bug 4: `learn` refuses twelve hours of a capture, though it learns from the first six
Save this as rare.py. It keeps one burst in each half hour, and fills the other minutes with hiss that's spread over many doublings.

    import random, sys
    random.seed(1)
    for minute, burst in enumerate(sys.stdin.read().split('#')[1:]):
        if minute % 30 == 10:
            print('#' + burst, end='')
            continue
        left = 60000000
        while left > 50000:
            on, off = (int(2 ** random.uniform(4, 14)) for _ in range(2))
            print(on, off)
            left -= on + off
        print(50, left - 50)

Then run:

    ./pulsecode simulate --damage 0 --minutes 360 | python3 rare.py > six.txt
    ./pulsecode simulate --damage 0 --minutes 720 | python3 rare.py > twelve.txt
    ./pulsecode learn six.txt 0:10:00=66 0:40:00=51 1:10:00=36 > table.txt
    ./pulsecode learn twelve.txt 0:10:00=66 0:40:00=51 1:10:00=36

**Right:** a table like the first, and 24 lines, as `decode table.txt twelve.txt` gives. The readings and their bursts are the same, and the rest is more of the same.

**Seen:** exit 1, with `reading 0:40:00=51: its burst has no majority, so use another reading`. It's refused in all three codes.

`inspect` says `transitions, in frames of 8 bits`, as in the first review's bug 1. But here its widths are right, and hiss is only about 5% of their counts. It's touchy: with `left > 2000000`, every length that I tried was learned, up to a day.

### Bug 5: a table and a capture in one pipe lose the capture's start
This one is minor.

    { sed '/^$/q' table.txt; ./pulsecode simulate --minutes 5; } > both.txt
    cat both.txt | ./pulsecode decode /dev/stdin

**Right:** a log of all five bursts, or a refusal, as `decode -` gives.

**Seen:** exit 0 and `logged 2 of 3 bursts`. The first two bursts are gone, and the log's times are two minutes early. Another capture got `capture line 1: expected two whole numbers`.

### For the owner to decide
These follow the ten above. README.md or NOTES.md names or implies each one.

11. **A Manchester probe with a stop pulse can lose half of its log.** README.md says "with or without a stop pulse", and NOTES.md that the gap before it "can be one bit more". With a 150 us pulse 500 us after each copy's last one, the frame's size depends on its last bit. Of 60 flawless bursts, 28 had no majority, and a reading at one of those is refused.
12. **An id after the moisture swaps the beds, with no warning.** With frames of temperature, moisture and id, beans at 18 degrees and leeks at 19 got those temperatures as their ids. When the beans warmed to 19, they were logged as `leeks`.
13. **Manchester that passes for pulse-width can give a wrong table,** and not just the refusal in gap 10. One burst of `00000010 01010000`, read as 80, gave a table with exit 0. Of the values from 0 to 100, it then logged 54, and 53 of them wrongly.
14. **Next door's busier sensor stops `learn`, which blames the readings.** With a second make in the capture, seven of nine mixes got `use another reading` or `check their times and values`. No option picks the make.
15. **A steady hum hides a probe that seldom sends.** With a 50 Hz blip between the bursts, a probe that sends each minute was learned. One that sends every five was refused in all three codes, mostly with `neither the pulses nor the gaps come in two widths`.
16. **A lost copy can make two lines of one burst.** With copies 250 ms apart and the fourth of five lost, the fifth was logged by itself, as 1 of 1. A longer `--silence` should avoid it.
17. **A capture whose lines end in a bare CR is one comment,** if it begins with one. `decode` says `logged 0 of 0 bursts`, and exits with 0.
