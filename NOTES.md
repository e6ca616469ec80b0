# Notes

## Open questions about the spec
- **What does "as evenly spaced as any" measure?** We take the smallest sum of squared gaps between
  sparks, which is the smallest standard deviation of the gaps. On an irregular crank, that order needn't
  also be the one whose longest gap is shortest. An inline four with cranks at 0, -5, -118 and -87
  gets a longest gap of 278°, though 273° is possible. Nor does the longest gap break a tie.
- **Should a difference that only comes from rounding count as less even?** It does, since evenness
  is compared exactly. A V14 with banks at ±25.714° and a pin every seventh of a turn has 64 like
  orders, and an `order` line is refused for 32 of them. The alternative is to allow a small margin.
- **Is one decimal enough for the shake?** A model engine's can round to 0.0, as a balanced one's
  does, while its arrow still shows. The alternative is more decimals for small engines.
- **Does the shake include counterweights, or the rods' own weight?** The spec names only the
  pistons, so the arrows show the pistons alone. One line of the report shows what's left after
  ideal counterweights, which cancel the part of each piston's force that turns with its crank pin.
- **Do the valves overlap, and is the spark advanced?** No. The spec puts the spark at the top of
  the stroke, so this is the textbook cycle, in which each valve is open for exactly its own stroke.

## Rules that must always hold
1. Every cylinder fires exactly once in two turns of the crank.
2. A cylinder fires at the top of its squeezing stroke, with both valves closed.
3. No other firing order that the crank allows is more evenly spaced than the chosen one.
4. A rod never changes length, and stays joined to its crank pin and its piston.
5. The shake is the sum of the forces of the moving pistons, so a balanced engine shows none.
6. An engine that couldn't turn, or a description with a mistake in it, is refused and not drawn.

## Other rules that a user would notice
- Times are degrees after cylinder 1 fires. Two timings that only swap the turns count as one.
- Without an `order` line, the pick among equally even orders is fixed, but needn't be a maker's.
- Gaps that are within a degree of each other are reported as "almost evenly".
- An `order` line may begin with any cylinder. If it fits several timings, it gets the most even.
- All pistons have the same stroke and mass, and every rod runs on the crank pin itself, so a radial
  has no master rod.
- The crank turns at a steady speed. Peaks are sampled every quarter of a degree, or down to every
  thousandth if a rod is short enough to make a sharp spike.
- A rod that's barely longer than half the stroke gives the arrows more key frames, so that they
  follow its spike. They're never closer than a hundredth of a degree. Between key frames, an arrow
  can be off by a few hundredths of its dial's radius.
- A dial's edge is the larger of its peak and its dashed ring, so a tiny shake looks tiny.
- Rods are drawn to scale with the stroke. The bore isn't given, and is drawn to fit. Cylinders of
  one row that would still overlap are drawn in separate slices.
- A spark stays on screen for about 30° after the top, so that it can be seen. The gas glows
  meanwhile. In the loop, the gas fades to the next stroke's color over a stroke's last 10°, except
  before the spark.
- Without `-o` nothing is drawn. `-o` never replaces the description, even one that's piped in, so
  it refuses any file that holds exactly what was read.
