# Reviews

## 2027-01-09, at 78e31ab: no bug found

### What was tried
- 3,000 random engines of up to 11 cylinders, many with ties, against a new model that tries every
  timing: the chosen order, `--others`, `order` lines and their refusals, and a cam's timing and
  chart with an advance. For a tenth of them, the total shake too. All matched.
- 160 random engines with advanced cams, through a copy of test/watch_picture.py. Its only complaints
  were rounding at the very instant of an opening, a closing or a spark, and an arrow 0.034 of its
  dial off with a very short rod, which NOTES.md allows.
- Five pictures in Chromium. A loop paused in its third lap looks the same as the still.
- The advance's limits, odd and huge numbers, control characters, CRLF, and descriptions that were
  cut short or doubled. Links, pipes, appending, a full or closed output, and its own output as input.
- A million other orders of a 28-cylinder radial take 9 s. A picture of 2,001 cylinders takes 1 s.

### For the owner to decide
SPEC.md, README.md or NOTES.md allows each of these, but it could trip up a teacher.

1. **A real odd-fire engine can't be drawn with its own order.** This 90° V6 is refused, since its
   gaps of 150° and 90° are less even than 1-3-5-4-6-2's. Should `order` be allowed, with a warning?

       stroke 140
       order 1-6-5-4-3-2
       cylinder angle=45 crank=0 rod=280 row=1
       cylinder angle=-45 crank=0 rod=280 row=1
       cylinder angle=45 crank=240 rod=280 row=2
       cylinder angle=-45 crank=240 rod=280 row=2
       cylinder angle=45 crank=120 rod=280 row=3
       cylinder angle=-45 crank=120 rod=280 row=3

2. **Rounding alone can get an even order refused.** Take a 14-cylinder radial with its angles at
   multiples of 25.714, and its cranks at 0 and 180 by turns. `order 1-10-5-14-9-4-13-8-3-12-7-2-11-6`
   is refused: "every 51.426° to 51.43°, is less even than … every 51.428° to 51.432°". It's accepted
   if each angle is rounded from its exact value, but the message doesn't hint at that.
3. **A slipped belt never looks harmful.** With `advance 60`, examples/v8-cam.engine has its intake 86%
   open with the piston at the top. The valve is drawn clear of the piston, and neither the report
   nor the picture says that a real one might hit. A class could take that as safe.
4. **Long cams at the ends of the advance's range,** which are NOTES.md's open questions. With all
   four numbers at 135, `advance 45.1` is refused, though it's in the ticket's range. `advance 45` is
   accepted, and `--still 25` then shows the spark with the exhaust open. The chart for that single
   cylinder has a stop "At 540°", which doesn't say how to find it.
5. **Leaving out `row` changes a V engine's rocking without a warning.** Without its `row` fields,
   examples/v-twin.engine rocks by 150.4 Nm in place of 0, and examples/v8.engine by 2,160.1 in place
   of 1,076.6. The picture shows the extra rows, but the report doesn't.
6. **`-o` only protects a file that holds exactly what was read.** So `(cat f; echo advance 4) |
   cutaway - -o f` replaces f with the picture, and so does naming another engine's description.
