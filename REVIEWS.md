# Reviews

Bugs 1, 2, 4, 5, 6 and 10 have since been fixed, and so has the first file in 11. README.md gives the
others as limits, along with those of the new rules. The owner settled the questions as the page
worked then.

## 2027-01-09, at a55700d

**Tried:** about 90 wordings of a plan and 55 of a ride; smooth and jagged rides at 1 to 10 seconds
per reading; and 1,500 mixed plans ridden to the letter, with skips. In Chromium, I tried marks and
hand matches through a reload, an example, a new plan and full storage, 360 random steps, and 24
hours against 100 intervals. Averages, missing time and best efforts on the page agreed with a plain
search, on 6 drawn rides with gaps. No proved rule broke, nothing panicked, and no work was lost
without a warning. I tried no FIT file and no real ride.

FTP is 280 throughout, and "5:00@310" is five minutes at a steady 310 W. Each bug's first case was
seen on the page. *The usual ride* is 15:00@160, 5:00@310, 3:00@140, 5:00@310, 11:00@140, 3:00@310,
15:00@150, which is On target, On target, Skipped and Cut short against
`15min warm-up, 4 x 5min 310W / 3min easy`.

### Bugs, worst first

**1. A skipped set of short intervals takes its efforts out of a long one that was ridden.**

    15min warm-up
    3 x (3 x (2min 92%, 1min 110%), 5min easy)
    4 x 1min 120% / 2min easy
    10min cool-down

- Ride: 15:00@154, then three times (three of 2:00@258 and 1:00@308, then 5:00@154), then 22:00@154.
  That's the plan to the second, with the last set left out.
- Right: 1 to 3 are On target, and 4 to 7 are Skipped. SPEC.md says that a skipped interval never
  shifts the rest.
- The page: "5 of 7 intervals ridden". Interval 3, ridden exactly from 43:00, is Skipped. Intervals
  4 to 6 are On target at 45:00, 48:00 and 51:00, which are its overs. It took three marks to put
  right.
- It's wrong on all of 30 jagged rides too, and when the skipped set comes first. Nor does it need
  over-unders. Take `15min warm-up, 2 x 20min threshold / 5min easy, 5 x 1min 115% / 1min easy`,
  with the last set left out and the blocks ridden as `:open_road(1200, 280)` by `rider.jagged`. The
  second block is Skipped on 25 of seeds 0 to 29.

**2. A strong sprint is Skipped.**

- Plan: `15min warm-up, 4 x 10s sprint / 3min easy`. Ride: 15:00@160, then four of 0:10@1200 and
  3:00@140.
- Right: four Over target, by README.md's table. Each is on time and of the planned length, and
  1,200 W is an ordinary sprint at this FTP.
- The page: "0 of 4 intervals ridden", four Skipped and no Extra. The text for the rider says that
  no effort matches them. At 1,175 W all four are found, and at 1,176 W none is.
- Extra rest lowers that line, though README.md allows any amount. At 1,100 W with rests of 4:00,
  it's one Over target and three Skipped. At 1,000 W with rests of 5:00, intervals 2 and 3 are
  Skipped, and the third sprint is called interval 4.

**3. Above 1 second per reading, steady riding passes for the intervals.**

- Plan: `15min warm-up, 3 x 10min tempo / 5min endurance`. Ride: 4,500 seconds of even noise from
  180 to 220 W. Start with x = 1, and for each second set x = 75x mod 65537 and write 180 + x mod
  41.
- Right: three Skipped, which is what the page says at 1. README.md says that steady riding is no
  effort, and the ticket that today's rules hold at any seconds per reading.
- The page: with every 5th number, at 5, "2 of 3 intervals ridden". With every 10th, at 10, it's "3
  of 3", all Under target, at 200 to 204 W in a ride that averages 200 W. At 3 it's "2 of 3".
- With `rider.jagged` at a steady 200 W, an interval is found on 1 of 30 seeds at 1, on 7 at 2, on
  26 at 3, and on all 30 at 5 and at 10.

**4. A best effort bridges a pause that the table's own clock shows, with no warning.**

- Ride: a table headed `secs,timestamp,watts`, with 300 rows at 400 W. `secs` counts from 0 to 299.
  The clock starts at `01/05/2026 10:00:00`, and jumps 10 minutes after row 150.
- Right: 15:00 long with 10:00 missing and no best 5 minutes, as it is when the date is written
  `2026-05-01`. Failing that, a refusal or a warning. SPEC.md says that best efforts never bridge a
  gap, and README.md that the clock is used, or refused if it can't be read or passes midnight.
- The page: "This ride is 5:00 long, with nothing missing.", and the best 5 minutes are 400 W.
- It's the same with `10:00:00 AM`, with a time of day that passes midnight, and with well-written
  dates of which one cell is blank.

**5. Three plans are misread, and not refused.** Each is against the usual ride. The dialog's count,
length or picture is the only hint.

| Plan | Right | The page |
|-|-|-|
| `15min warm-up`, `4 rounds:`, `5min 310W` and `3min easy`, on four lines | 4 intervals, or a refusal, as README.md gives for a later line's number with no unit | "1 of 1 interval ridden", On target, so the skip is hidden. `4 repeats` and `Repeat 4` are dropped too |
| `15min on rollers`, then `4 x 5min 310W / 3min easy` | A refusal, since the first step has no target | It's a hard step at 294 W. Interval 1 is Skipped, and 2 to 4 have the efforts of 1, 2 and 4 |
| `12min warm-up, 4 x 3min easy / 5min 310W, 10min easy` | 54:00 long with 3 Skipped, as with brackets, or a refusal. By README.md, a count stops at the first rest | The last 10 minutes are repeated too, so it's 1:24:00 long. Interval 3 is Cut short and 4 is Not reached |

### For the owner to decide

README.md or a claim allows each of these, but each could mislead a coach or wrong a rider. The plan
is `15min warm-up, 4 x 5min 310W / 3min easy` unless another is given.

- **Should a ridden interval ever be Skipped?** Four repeats at 215 W, on time and in full, are all
  Skipped with no Extra, where at 220 W they're Under target. A 1-minute repeat that goes on for
  3:10 is Skipped. So are a fourth repeat at 285 W after a delay of 17 minutes, and one that may
  have been ridden 7 minutes late, in a gap of 6:40.
- **Should a skip be hidden by a climb or a long stop?** With 5:00@305 in the warm-up and only three
  repeats, it's four On target. With a stop of 4:00 in the first of three repeats, that one takes
  two places and nothing is Skipped.
- **Should short attempts move?** Four repeats of 2:00 with a 3:00 coast after each are two
  Interrupted and two Skipped. Against `15min warm-up, 5min 310W, 3min easy, 3min 310W, 10min easy`,
  a lone 3:00@310 from 18:00 makes the first Skipped and the second On target.
- **Should a rider who did the whole time be Cut short?** 1:20@310, a gap of 3:05 and 0:35@310 is
  Cut short, and not Partly recorded. So is a 20-minute block with 2:30 of soft pedaling in the
  middle.
- **Should three stops of 10 seconds make a repeat Under target?** It's 279 W, though she held
  310 W.
- **Should words that go unread be refused?** `5min 310W / 3min easy, four times over`, which is
  close to SPEC.md's own wording, is one interval. `half an hour hard` is no step, `2min hard spin`
  is easy, and `5min @ 4.2 wkg` is an easy step at 4 W.
- **Should a heading for the warm-up cover its steps?** After
  `Warm-up: 5min 55%, 5min 70%, 5min 80%`, the last of those joins the first repeat as one interval.
- **Should a timer under any heading get the warning?** A table headed `Elapsed,watts` gets none,
  and if that column stops at a pause, a best effort bridges it.
- **Should a reading that's a second late be a gap?** At 5, readings at 0, 5, 11 and 16 leave a
  second missing, which no best effort can cross. A device whose timing wanders has no long ones
  unless she sets 6.

## 2027-01-09, a second review, at a9c8d54

The code is as it was for the review above, so its bugs stand. These go on from its numbers, and use
its notation, its FTP and its *usual ride*. *The usual plan* is
`15min warm-up, 4 x 5min 310W / 3min easy`.

**Tried,** all on the released page in Chromium: about 55 files and tables, among them FIT, TCX and
GPX files that were whole, cut short, doubled or of two sports; about 80 more wordings of a plan;
and 2,750 generated rides with a stop or a gap in a repeat or a rest, 1,250 of them with a skip too.
I also tried intervals of several steps, dragged and typed cursors, the text for the rider, a
phone's width and a 6 MB paste. Nothing panicked, no proved claim broke, and a stop or a gap with no
skip moved nothing. The slowest match took 3 seconds, for 80 intervals against 3 very jagged hours.
I made the files myself, so still no real ride has been tried.

### Bugs, worst first

**6. If she coasts in her rests, a skip shifts the repeats after it.**

- Plan: `15min warm-up, 5 x 3min 330W / 3min easy`. Ride: 15:00@160, 3:00@330, 3:00@0, 2:50@140,
  3:00@0, then three of 3:00@330 and 3:00@0, then 15:00@150. Those are hill repeats with the second
  one ridden easy, and the last three start 10 seconds ahead of the plan.
- Right: 2 is Skipped, and 3 to 5 are On target. SPEC.md says that a skip never shifts the rest, and
  README.md that a rest which runs over by a whole repeat is read as a skip. The page does say that
  if the rests are at 100 W.
- The page: 2 to 4 are On target from 26:50, 32:50 and 38:50, and 5 is Skipped.
- It's only right from 8 seconds early to 26 late. At 10 early and at 30 late, it's wrong on all of
  30 jagged rides, and on none of them with rests at 100 W.
- Sitting one out does it too. Take the usual plan, and 15:00@160, 5:00@310, 3:00@140, 8:10@0, two
  of 5:00@310 and 3:00@140, and 15:00@150. Interval 4 is Skipped, and not 2.

**7. A percentage of heart rate is taken for one of FTP.**

- Plan: `15min warm-up, 4 x 5min @ 95% FTHR / 3min easy`, against the usual ride.
- Right: a refusal, which README.md promises, and which `90% HRmax` gets.
- The page: the target is 266 W, and the text for the rider says "Over target. Rode 44 W over the
  target." The dialog says only "4 intervals in 47:00".
- It's the same with `90% MaxHR`, `85% HRR`, `90% of your threshold HR` and
  `90% of your max heart rate`.

**8. A run in the same file passes for a skipped interval.**

- Ride: a TCX file with two activities. `Sport="Biking"` is 15:00@160, then three of 5:00@310 and
  3:00@140. `Sport="Running"` follows at once, with a watch's running power: 1:00@0, 5:00@305 and
  10:00@200. The plan is the usual one.
- Right: three ridden in a ride of 39:00, or a refusal or a warning. SPEC.md's record is of pedaling
  power, and the file says which part is a run.
- The page: "4 of 4 intervals ridden", all On target, with no warning. The ride is 55:00 long, and
  its average and work include the run. A FIT file with a cycling and a running session is the same.

**9. Two more plans are misread, and a skip then shifts the rest.** The dialog's length and picture
are the only hints.

| Plan and ride | Right | The page |
|-|-|-|
| `15min warm-up, 4 x 5min 310W, 1:1 rest`. The ride is 15:00@160, 5:00@310, 15:00@140, two of 5:00@310 and 5:00@140, and 10:00@150 | 2 is Skipped, as with `5min rest`, or a refusal | The rest is 61 seconds, and 4 is Skipped |
| `15min warm-up`, `4x`, `5min 310W`, `3min easy` and `10min warm-down`, on five lines, against the usual ride | 3 is Skipped and 4 is Cut short, as with `cool-down`. README.md says that only brackets can put a cool-down in a repeat | The warm-down is repeated, so the plan is 1:27:00 long. Interval 3 is Cut short, and 4 is Not reached |

**10. A rider who got stronger is told that she got weaker.**

- Plan: `15min warm-up, 3 x (5min 250W, 5min 310W, 5min easy)`. Ride: 15:00@160, then three of
  5:00@260, 5:00@295 and 5:00@140, then 5:00@150.
- Right: not Faded, by README.md's table, which asks for a second half that's "over 5% weaker than
  its first". Hers is 13% stronger.
- The page: three Faded, and the text for the rider says "The second half was 8% weaker than the
  first." A flat 9:00@270 against `3 x (2min 90%, 1min 120%)` is Faded too.
- The owner may well want each half held against its own target. If so, it's that sentence and
  README.md that are wrong.

**11. Three kinds of file give the wrong ride, and aren't refused.** The first has no hint at all.
The others show in the dialog's line or picture.

| File | Right | The page |
|-|-|-|
| Bug 4's table, with its `timestamp` in Unix milliseconds from 1777622400000 | 15:00 long with 10:00 missing, as under the heading `timestamp (ms)`, or a refusal or a warning | "5:00 long, with nothing missing", and the best 5 minutes bridge the pause |
| The usual ride as a chained FIT file, which the format allows: two whole files end to end, split at 22:00 | 57:00 long, or a refusal or a warning | "22:00 long, with nothing missing". Intervals 2 to 4 are Not reached |
| The usual ride with more cells than headings, as R's `write.table` gives it with commas: `"secs","watts"`, `"1",0,160`, `"2",1,160` and so on | The usual results, or a refusal | The seconds are read as watts, so the average is 1,500 W and all four are Skipped |

### For the owner to decide

- **Should a block be On target when its hardest step was left out?** Against
  `15min warm-up, 3 x (10min 90%, 1min 130%, 5min easy)`, three of 10:00@252 and 6:00@154 after the
  warm-up are all On target, at 100%. She rode none of the hard minutes, and nothing says so.
- **Should a note without `#` change the plan?** Take a rider who did all four repeats. A line
  `Try to finish all 4 reps` above the set makes it "4 of 16 intervals ridden", and
  `(aim for at least 3 reps)` at the end of the set's own line "4 of 12". A last line
  `The last 30s should feel hard` is a fifth interval, and Skipped.
- **Should a ramp be read as its middle?** `6min from 340 to 280W`, ridden to the watt, is Faded.
- **Should a slightly short warm-up move a skip?** If she rides the usual plan with the first repeat
  easy and a warm-up of 13:30, the fourth is Skipped. With 14:00, it's the first.
- **Should a file that's cut short get a warning?** The first 45% of the usual ride's FIT file is
  "25:34 long, with nothing missing", though its header says that there's more. Two intervals are
  Not reached. A TCX file with no end is much the same.
- **Should a reload forget an opened file without saying so?** The dialog comes back with the new
  rider's plan and FTP, over "Left blank, the ride stays as it is". Match them up would then hold
  them against the last rider's ride.
- **Should the rider's text say "no effort matches it" of an interval that the coach marked?** It
  does, even of one that was On target until she marked it.
