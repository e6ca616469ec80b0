# cutaway
Describe a four-stroke engine, and `cutaway` finds its most even firing order, adds up its shake,
and draws it running as a looping SVG that any browser plays. Build it with `stet build`, and then:

    tmp/main examples/v8.engine -o v8.svg                      # the report, and the animation
    tmp/main examples/radial-9.engine -o slow.svg --seconds 12 # 12 seconds for the two turns
    tmp/main examples/v-twin.engine -o handout.svg --still 405 # one frame, as cylinder 2 fires
    tmp/main examples/inline-6.engine --others 31              # every order that the crank allows
    tmp/main examples/v8-cam.engine -o cam.svg                 # with valve timing and a setting chart

The report has the firing order, the next most even ones, and the peak shake by its parts. The
picture has a cutaway of each row of cylinders, a strip of the strokes and sparks, and two arrows.
**Shake** is the force that's left over from all the pistons. **Rocking** is how they seesaw the
engine about its middle, and points the way that the front end is pushed.

With a cam, the report adds the valve timing and a chart for setting valve clearances. In the
picture, the valves follow the cam, each lane of the strip shows when they're open, and a round
valve timing diagram has a pointer that follows cylinder 1.

If the last part of the `-o` path has a dot in it, it has to end in `.svg`, in any mix of capitals.
A name without a dot is allowed too. So with `-o /dev/stdout` the picture can be piped on, and the
report goes to standard error. The description that's being read is never replaced, whatever it's
called. Other files are only protected by the name that you type: `-o` does replace one that has no
dot in its name or ends in `.svg`, and whatever a link with such a name leads to.

Without `-o` nothing is drawn, so `--still` or `--seconds` is then a wrong option.

It exits with 1 for a mistake in the description, with 2 for a wrong option or a file that can't be
read, and with 3 if the output can't be written.

## Describing an engine
    name 45° V-twin     # optional
    stroke 100          # mm
    piston 500          # grams for each piston (default 500)
    rpm 3000            # the speed at which the shake is worked out (default 3000)
    spacing 100         # mm from one row to the next along the crank (default 100)
    order 1-2           # optional: which of the most even orders to use
    cylinder angle=-22.5 crank=0 rod=190 row=1
    cylinder angle=22.5  crank=0 rod=190 row=1

Look at the engine from the front, with the crank held still. Angles are degrees clockwise from
straight up, and the crank turns clockwise. Numbers may have up to three decimals. Cylinders are
numbered from 1 in the order of their lines. A `#` begins a comment, even in a name, and a
`name` line with nothing before its comment or its end is a mistake.

- `name` is drawn whole, on one line, and gets smaller once it's over 40 characters. Each character
  is allowed 1.2 times the font's size, which is enough for a W or an Œ in DejaVu Sans Bold. A long
  name that's wider than that on average, such as a row of Щ or ‰, can still run off the edge. One of
  several hundred characters is too small to read.
- `angle` is where the cylinder points, and `crank` is where its crank pin points.
- `rod` is the rod's length in mm. It has to be longer than half the stroke.
- `row` is its place along the crank, from 1 at the front. It defaults to the cylinder's number.
  Two cylinders can't both share a row and point the same way, even with different cranks or rods.
  Angles that differ by whole turns are the same.
- `order` picks among equally even orders, as in `1-5-3-6-2-4`. A `+` joins cylinders that fire
  together. An order that the crank doesn't allow, or that's less even than the best, is refused.
  A 180° twin's two timings both read 1-2, so the report adds "(use order 2-1)" to the one that
  `order 1-2` wouldn't get.

### The cam
Without a cam, each valve is open for exactly its own stroke. To give every cylinder one, add both of
these lines, in crank degrees as on a cam card:

    intake opens=28 closes=72    # 28° before the top, and 72° after the bottom
    exhaust opens=78 closes=30   # 78° before the bottom, and 30° after the top

Each number is from -45 to 135, with one decimal at most. A negative one means the other side.

To install the same cam earlier or later, add one more line, anywhere:

    advance 4                    # every valve opens and closes 4° of crank earlier

It's from -60 to 60, with one decimal at most, and a negative number retards the cam. The report, the
chart and the picture then show the cam as installed. An advance is refused if it would leave a valve
open at the spark, which only happens if the exhaust's `opens` or the intake's `closes` is over 120.

The chart's main stops are 0° and 360°, where the timing mark lines up. Each valve is set at
whichever is further from any time when it's open, and a tie goes to 0°. If even that is under 45°
away, the valve is set at its own cylinder's spark. If an advance has brought that too near as well,
it's set with its piston at the bottom: after the burn for an intake, and before the squeeze for an
exhaust.

## What's proved, and what's tested
Proved for any number of cylinders, whenever the program gives an answer:
- Every cylinder fires exactly once in two turns, with its crank pin pointing straight up the
  cylinder, just as its squeeze ends. Cylinder 1 fires at 0°, and the crank turns as one piece.
- No other choice of turns is more even than the chosen one, going by the sum of the squared gaps
  between sparks. That holds with an `order` line too.
- The picture, the report's firing order and the chart all get the chosen sparks. Nothing is drawn
  or saved once a description or its order has been refused.
- A run that's refused, with 1 or 2, makes no file and changes none.
- No engine is reported or drawn with two cylinders that share a row and a direction. Reading the
  rows and angles, and naming the right two cylinders, are only tested.
- A valve is open just between its cam's opening and closing as installed, with full lift halfway.
- Whatever the cam, both valves are shut at the spark. Without an advance, they're also shut for 45°
  before and after it. With one, a valve can close just before the spark, or open just after it.
- With a cam of all zeros, which stands in when none is given, each valve is open for exactly its
  own stroke. So both are shut from the start of the squeeze to the end of the burn.
- An advance makes every opening and closing earlier by just that much. The durations, the overlap
  and the lobe separation stay as they were.
- A cam takes any advance from -60 to 60, except that it refuses one that would open the exhaust
  before the spark, or close the intake after it.
- The chart sets every valve exactly once, with the crank at least 45° from where that valve is open.
- The rule for picking a valve's stop takes 0° or 360° if either is that far, or else its own spark if
  that is. Only an advance can rule out all three, and then the stop has the piston at a bottom. That
  the chart follows this rule is only tested.
- Rods never change length: at any crank angle, the piston is worked out to be one rod's length from
  its crank pin, to better than one part in ten billion. The rod's length for the picture is in
  scale with the stroke, and the rod only slides and swings.

The proofs stop at the numbers that the program works out, and don't cover the SVG or the text that's
made from them. Nor do they show that the report, the chart and each cylinder's drawing are given the
right engine, cam and advance, or each drawing its own spark and crank angle. All that is only tested.

The proof about rods takes the crank pin's place as given. Every call checks that the pin is on its
circle and that the lengths are in range. Tests try those checks at every angle and extreme lengths.

These are only tested:
- Reading the description, and refusing its mistakes.
- That the strokes, sparks, firing order and shake are the same with any cam and advance.
- That an `order` line gets the order it names or the right refusal, for up to six cylinders, and
  the list of other orders, for up to nine. Both are compared with trying every timing.
- That each timing that's listed as just as even can be had by the order that its line gives, for up
  to nine cylinders. Every run also checks that order before it lists the timing.
- The shake, against textbook results and the pistons' measured motion, and that it never goes past
  its reported peak by more than one part in ten thousand.
- That `--still` and `--seconds` are refused without `-o`.
- Which names `-o` takes, that it doesn't replace the description, and that the picture and the
  report each arrive whole. test/route_files.py tries links, pipes and redirections.
- That the name fits in the picture, going by letter widths that were measured in Chromium.
- The angle at which a rod is drawn, which has to bring its end onto the crank pin.
- The report's firing table, shake, valve timing and chart, which test/read_report.py compares with
  a separate model. That includes which of 0° and 360° a valve gets when both would do, and which
  bottom.
- The picture. test/watch_picture.py plays the saved SVG, between key frames too, and reads stills.
  - Each rod, with its shank, keeps its length and joins its piston to its crank pin.
  - Each spark comes once, at the top, with the valves shut. While it lingers on screen, only an
    exhaust that's advanced that far may open.
  - The gas's color and each lane of the strip show the stroke that the cylinder is in.
  - The valves, their ports' flow and their bars in the strip follow the cam, and no valve is drawn
    into its piston.
  - The diagram's arcs, overlap, labels and pointer match the cam and its advance, and its labels
    keep apart.
  - The cylinders, rows, lanes and gaps have the right labels.
  - On both dials, the arrow, its trace, the ring and the peak match that model.
  - No cylinder or panel is cut off, or drawn over another.

The report and the picture are tried on the examples, and on the odd and extreme engines in
test/engines.py. The player is the project's own and not a browser, and it ignores the style sheet.
So how the picture looks, and decoration such as the springs and the crankcase, are only checked by
eye.
