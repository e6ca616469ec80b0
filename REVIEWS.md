# Reviews

## 2027-01-09, at 78e31ab: no bug found

### What was tried
- 3,000 random engines of up to 11 cylinders, many with ties, against a new model that tries every
  timing: the chosen order, `--others`, `order` lines and their refusals, and a cam's timing and
  chart with an advance. For a tenth of them, the total shake too. All matched.
- 160 random engines with advanced cams, through a copy of test/watch_picture.py. Its only complaints
  were rounding at the very instant of an opening, a closing or a spark, and an arrow 0.034 of its
  dial off with a very short rod, which NOTES.md allows.
- Five pictures in Chromium. A loop paused in its third lap looks the same as the still.
- The advance's limits, odd and huge numbers, control characters, CRLF, and descriptions that were
  cut short or doubled. Links, pipes, appending, a full or closed output, and its own output as input.
- A million other orders of a 28-cylinder radial take 9 s. A picture of 2,001 cylinders takes 1 s.

### For the owner to decide
SPEC.md, README.md or NOTES.md allows each of these, but it could trip up a teacher.

1. **A real odd-fire engine can't be drawn with its own order.** This 90° V6 is refused, since its
   gaps of 150° and 90° are less even than 1-3-5-4-6-2's. Should `order` be allowed, with a warning?

       stroke 140
       order 1-6-5-4-3-2
       cylinder angle=45 crank=0 rod=280 row=1
       cylinder angle=-45 crank=0 rod=280 row=1
       cylinder angle=45 crank=240 rod=280 row=2
       cylinder angle=-45 crank=240 rod=280 row=2
       cylinder angle=45 crank=120 rod=280 row=3
       cylinder angle=-45 crank=120 rod=280 row=3

2. **Rounding alone can get an even order refused.** Take a 14-cylinder radial with its angles at
   multiples of 25.714, and its cranks at 0 and 180 by turns. `order 1-10-5-14-9-4-13-8-3-12-7-2-11-6`
   is refused: "every 51.426° to 51.43°, is less even than … every 51.428° to 51.432°". It's accepted
   if each angle is rounded from its exact value, but the message doesn't hint at that.
3. **A slipped belt never looks harmful.** With `advance 60`, examples/v8-cam.engine has its intake 86%
   open with the piston at the top. The valve is drawn clear of the piston, and neither the report
   nor the picture says that a real one might hit. A class could take that as safe.
4. **Long cams at the ends of the advance's range,** which are NOTES.md's open questions. With all
   four numbers at 135, `advance 45.1` is refused, though it's in the ticket's range. `advance 45` is
   accepted, and `--still 25` then shows the spark with the exhaust open. The chart for that single
   cylinder has a stop "At 540°", which doesn't say how to find it.
5. **Leaving out `row` changes a V engine's rocking without a warning.** Without its `row` fields,
   examples/v-twin.engine rocks by 150.4 Nm in place of 0, and examples/v8.engine by 2,160.1 in place
   of 1,076.6. The picture shows the extra rows, but the report doesn't.
6. **`-o` only protects a file that holds exactly what was read.** So `(cat f; echo advance 4) |
   cutaway - -o f` replaces f with the picture, and so does naming another engine's description.

## 2027-01-09, at 96f512b: no bug found in a second review

### What was tried
- 30 engines played in Chromium, most of them after real ones: a slant six, a VR6, a V10, a V12, a
  W12, an X24, inverted and flat engines, and radials of up to 42 cylinders. At three speeds, and as
  late as lap 900, the rods stayed on their pins, and the sparks and valves kept to the report's
  times. No two labels overlapped. Only a long name was cut off, as in point 5.
- 800 random engines, three in eight of them with 12 to 14 cylinders. Their 60 next best orders
  matched trying every timing. Turning, mirroring or renumbering an engine changed neither its
  evenness nor its shake. Orders listed as just as even were accepted as `order` lines, and came back
  the same, except as in point 1.
- 5,000 damaged descriptions, with extreme numbers, shuffled or repeated lines and stray characters.
  Each was refused or drawn as well-formed XML, with no panic. So were names with markup in them, and
  one with every Unicode character. Decimal commas, units and odd spaces between words are refused.
- Saving over an old picture while being killed, under a file size limit, and from two runs at once.
  The file always held one whole picture, and nothing was left beside it.
- All 32,767 other orders of a V16 take 0.1 s, and 200 cylinders with one very short rod take 2 s.

### For the owner to decide
None of these breaks a rule in SPEC.md, README.md or NOTES.md. The first review's six still stand.

1. **A 180° twin can't be given its other timing by the order that the report prints.** This engine
   gets "1-2, with gaps of 540° 180°", and lists "1-2, with gaps of 180° 540°" as just as even. Adding
   `order 1-2` changes nothing. `order 2-1` does get the second timing, but nothing says so, and the
   report then calls it 1-2.

       stroke 80
       cylinder angle=0 crank=0 rod=140
       cylinder angle=0 crank=180 rod=140

2. **Two cylinders can be in the very same place.** Repeat the last line of examples/v-twin.engine, as
   a slip in pasting would. It's accepted as three cylinders, and shakes by 9,659.6 N in place of
   6,240.1. NOTES.md says that they're drawn in separate slices. Should rule 6 refuse them?
3. **A rod can be short enough to pull its piston through the crankshaft.** With `rod=41` in
   examples/single.engine, `--still 180` shows the piston's pin on the crank's center. README.md only
   asks for more than half the stroke, so a typo such as `rod=89` for 189 in examples/v-twin.engine
   gives 7,614.5 N with no warning.
4. **The textbook's balanced engine doesn't show zero.** examples/inline-6.engine says that it "neither
   shakes nor rocks", and its report says 3.1 N. That's right, and comes six times a turn, but a class
   that expects none isn't told why.
5. **A long name in capitals can run off the picture.** In Chromium with DejaVu Sans, this one loses
   part of its last letter: `name MERCEDES-BENZ OM 617 AND BMW M20 WORKSHOP COMPARISON, AUTO MECHANICS
   ROOM B, MR WOMACK`.
6. **Two slips in the options pass in silence.** `-o handout.png` saves SVG under that name, and
   `--still 90` without `-o` draws nothing. Both exit with 0.
