# Notes

## Rules that must always hold
1. Every cylinder fires exactly once in two turns of the crank, at the top of its squeezing stroke,
   with both valves closed.
2. No other firing order that the crank allows is more evenly spaced than the chosen one.
3. Every timing that's listed as just as even can be had by the order that its line says to use.
4. A rod never changes length, and stays joined to its crank pin and its piston.
5. The shake is the sum of the forces of the moving pistons. It includes whatever doesn't cancel,
   so an engine that textbooks call balanced can still show a little, as an inline six does.
6. A description with a mistake in it is refused, and never reported or drawn. That includes an
   engine that couldn't turn, and one with two cylinders in the same place.
7. A run that's refused makes no file and changes none.
8. A valve is open only between its cam's opening and closing as installed, in the loop too, or
   without a cam, for exactly its own stroke. An advance moves every opening and closing by the same
   amount, so the durations, the overlap and the lobe separation never change.
9. The chart sets every valve exactly once, at least 45° of crank from being open.

## Other rules that a user would notice
### The firing order
- Two timings that only swap the turns count as one.
- Evenness is compared exactly, so a difference that only comes from rounded angles counts as less
  even. Gaps that are within a degree of each other are reported as "almost evenly". The chosen
  order needn't have the shortest longest gap.
- Without an `order` line, the pick among equally even orders is fixed, but needn't be a maker's.
- An `order` line may begin with any cylinder. If it fits several timings, it gets the most even. If
  those tie, it gets the one whose long gap comes soonest in the line.

### The shake
- The crank turns at a steady speed, and all pistons have the same stroke and mass. Every rod runs on
  the crank pin itself, so a radial has no master rod.
- The shake has one decimal. One line of the report shows what's left after ideal counterweights,
  which cancel the part of each piston's force that turns with its pin.
- Peaks are sampled every quarter of a degree, and are missed by at most one part in ten thousand. A
  rod that's barely longer than half the stroke makes a sharp spike, so then samples can be as close
  as a thousandth of a degree, and the arrows' key frames as close as a hundredth. Between key
  frames, an arrow can be off by a few hundredths of its dial's radius.
- A dial's edge is the larger of its peak and its dashed ring, so a tiny shake looks tiny.

### The cam
- The report's valve timing is in degrees after a cylinder's own spark. A centerline is the middle
  of an opening, measured from the top at 360°, and lobe separation is the mean of the two. Overlap
  is how long both valves are open together, or 0°. These angles print exactly. A centerline that
  passes the top keeps its words and gets a minus sign, as in "-20° after top".
- The report and the diagram say "Cam advanced 4°" or "Cam retarded 18.5°", unless the advance is 0.
- The chart lists each stop once, by time, and leaves out any with nothing to set. A stop names all
  the cylinders that fire then, whether or not their valves are set there.
- A valve rises and falls in one arch, with full lift at its centerline.
- The round diagram is a spiral of both turns, since a valve can be open for more than one. Its four
  numbers include the advance, and a negative one is worded by its side, so an intake with
  `opens=-16` reads "16° after top".

### The picture
- Rods are drawn to scale with the stroke. The bore isn't given, and is drawn to fit. Cylinders of
  one row that would still overlap are drawn in separate slices.
- A spark stays on screen for about 30° after the top, so that it can be seen. The gas glows
  meanwhile, and an exhaust valve that's advanced far enough begins to open. In the loop, the gas
  fades to the next stroke's color over a stroke's last 10°, except before the spark.
- The name is drawn whole, on one line, and gets smaller once it's over 40 characters. Each character
  is allowed 1.2 times the font's size, which is enough for a W or an Œ in DejaVu Sans Bold. A long
  name that's wider than that on average, such as a row of Щ or ‰, can still run off the edge. One of
  several hundred characters is too small to read.

### Mistakes and options
- Zeros after a number's last allowed decimal are ignored, so a cam may say 28.50 but not 28.55.
- A name that's only spaces counts as missing, even if they're non-breaking or have no width.
- Of cylinders in the same place, the first that repeats an earlier one is reported, at its line.
  That comes after a rod that's too short, and before a mistake in the order or a missing cam line.
- An `advance` line without a cam is a mistake, even `advance 0`. With half a cam, the mistake that's
  reported is the missing line.
- An advance that leaves a valve open at the spark is refused at its own line. A valve that opens or
  closes exactly at the spark is shut then, and is accepted.
- To protect a description that's piped in, `-o` refuses any file that holds exactly what was read.
- Options are checked before the description is read, and a missing `-o` before a bad value for
  `--still` or `--seconds`.
