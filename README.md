# cutaway
`cutaway` is for teaching how four-stroke engines run. You describe an engine in a few lines of text.
It finds the most even firing order, adds up how much the engine shakes, and draws it running as a
looping SVG picture that any browser plays.

## A first engine
This is examples/v-twin.engine. Its two cylinders lean 22.5° to each side, and share one crank pin.

```
# Both rods share one pin, so the sparks can't be even.
name 45° V-twin
stroke 102
piston 600

cylinder angle=-22.5 crank=0 rod=189 row=1
cylinder angle=22.5 crank=0 rod=189 row=1
```

Build the program, and then give it that description and a name for the picture:

```
stet build
tmp/main examples/v-twin.engine -o v-twin.svg
```

It prints this report:

```
45° V-twin, 2 cylinders

Firing order 1-2, with gaps of 405° 315°
    cylinder    fires at  then waits
           1          0°        405°
           2        405°        315°

This crank allows 2 ways to fire.
  Less even:    1-2, with gaps of 45° 675°

Leftover shake at 3,000 rpm, where one piston alone pulls 3,835.0 N
                              force, N rocking, Nm
  all together                 6,240.1         0.0
  once a turn (primary)        5,155.6         0.0
  twice a turn and faster      1,084.4         0.0
  all, with counterweights     3,220.0         0.0
```

Times are degrees of crank after cylinder 1 fires. **Shake** is the force that's left over from all
the pistons, and the table gives its peak. **Rocking** is how the pistons seesaw the engine about its
middle.

Now open v-twin.svg in a browser. It shows a cutaway of each row of cylinders, in which the gas's
color shows the stroke. Below that is a strip of the strokes and sparks. On the right, one arrow
shows the shake, and another shows the rocking, by pointing the way that the front end is pushed.

The folder examples/ has more engines to start from.

## Describing an engine
Look at the engine from the front, with the crank held still. Angles are degrees clockwise from
straight up, and the crank turns clockwise. Numbers may have up to three decimals. A `#` begins a
comment, even in a name.

Each cylinder has a `cylinder` line, and they're numbered from 1 in the order of those lines.
- `angle` is where the cylinder points, and `crank` is where its crank pin points.
- `rod` is the rod's length in mm. It has to be longer than half the stroke.
- `row` is its place along the crank, from 1 at the front. It defaults to the cylinder's number,
  which suits an inline engine.

**A V needs its `row` fields, or its rocking comes out wrong,** and so does a radial. Without them,
each cylinder gets a row of its own, with no warning, and the V-twin above rocks by 150.4 Nm in place
of 0.

Two cylinders can't both share a row and point the same way, even with different cranks or rods.
Angles that differ by whole turns are the same.

The other lines are about the whole engine, and only `stroke` is required.

| Line | What it gives |
|-|-|
| `stroke 102` | How far each piston travels, in mm. |
| `name 45° V-twin` | The heading of the report and the picture. It can't be empty. |
| `piston 600` | Each piston's mass in grams. The default is 500. |
| `rpm 6000` | The speed at which the shake is worked out. The default is 3000. |
| `spacing 90` | The distance from one row to the next, in mm. The default is 100. |
| `order 1-5-3-6-2-4` | Which of the most even firing orders to use. |

In an order, a `+` joins cylinders that fire together. An order that the crank doesn't allow, or
that's less even than the best, is refused. A 180° twin's two timings both read 1-2, so the report
adds "(use order 2-1)" to the one that `order 1-2` wouldn't get.

### The cam
Without a cam, each valve is open for exactly its own stroke. To give every cylinder one, add both of
these lines, in crank degrees as on a cam card:

    intake opens=28 closes=72    # 28° before the top, and 72° after the bottom
    exhaust opens=78 closes=30   # 78° before the bottom, and 30° after the top

Each number is from -45 to 135, with one decimal at most. A negative one means the other side.

The report then adds the valve timing and a chart for setting valve clearances. In the picture, the
valves follow the cam, each lane of the strip shows when they're open, and a round valve timing
diagram has a pointer that follows cylinder 1. The strokes, the sparks, the firing order and the
shake are the same with any cam. For an example, try examples/v8-cam.engine.

**The picture doesn't show whether a real valve would hit its piston.** Valves are always drawn clear
of it, even with timing that would wreck a real engine.

To install the same cam earlier or later, add one more line, anywhere:

    advance 4                    # every valve opens and closes 4° of crank earlier

It's from -60 to 60, with one decimal at most, and a negative number retards the cam. The report, the
chart and the picture then show the cam as installed. An advance is refused if it would leave a valve
open at the spark, which only happens if the exhaust's `opens` or the intake's `closes` is over 120.

The chart's main stops are 0° and 360°, where the timing mark lines up. Each valve is set at
whichever is further from any time when it's open, and a tie goes to 0°. If even that is under 45°
away, the valve is set at its own cylinder's spark. If an advance has brought that too near as well,
it's set with its piston at the bottom: after the burn for an intake, and before the squeeze for an
exhaust.

## Options
| Option | What it does |
|-|-|
| `-o v8.svg` | Saves the picture. Without it, nothing is drawn. |
| `--seconds 12` | Sets how long the picture takes for two turns. The default is 4. It needs `-o`. |
| `--still 405` | Draws one frame, this many degrees after cylinder 1 fires. It needs `-o`. |
| `--others 31` | Lists up to this many of the next most even orders. The default is 7. |

To read the description from standard input, give `-` as its name.

If the last part of the `-o` path has a dot in it, it has to end in `.svg`, in any mix of capitals.
A name without a dot is allowed too. So with `-o /dev/stdout` the picture can be piped on, and the
report goes to standard error. The description that's being read is never replaced, whatever it's
called. Other files are only protected by the name that you type: `-o` does replace one that has no
dot in its name or ends in `.svg`, and whatever a link with such a name leads to.

The program exits with 1 for a mistake in the description, with 2 for a wrong option or a file that
can't be read, and with 3 if the output can't be written.

## What's proved, and what's only tested
`stet prove` proves these for any number of cylinders, whenever the program gives an answer:
- Every cylinder fires exactly once in two turns, at the top of its squeezing stroke, with both
  valves shut.
- No other firing order that the crank allows is more even than the chosen one, going by the sum of
  the squared gaps between sparks. That holds with an `order` line too.
- Rods never change length. A piston is worked out to be one rod's length from its crank pin, to
  better than one part in ten billion. That the pin is on its circle, and that the lengths are in
  range, is checked on every call.
- A valve is open just between its cam's opening and closing, and an advance moves all of those by
  the same amount.
- The chart sets every valve exactly once, with the crank at least 45° from where that valve is open.
- No engine is reported or drawn with two cylinders that were read as sharing a row and a direction.
- A run that's refused, with 1 or 2, makes no file and changes none.

The proofs stop at the numbers that the program works out. These are only tested, by
`stet test --scripts`:
- The description and the options are read rightly, their mistakes are refused, and `-o` spares the
  description.
- An `order` line gets the order that it names, and the list of other orders is right. Both are
  compared with trying every timing of small engines. Every run also checks that a timing that's
  listed as just as even can be had by the order on its line.
- The shake matches textbook results and the pistons' measured motion.
- The report and the picture show the right numbers for the right engine and cam, and the chart
  picks its stops as described above. For the examples and for odd and extreme engines, scripts read
  the report and play the picture, and compare both with a separate model.

The scripts' player isn't a browser, and it ignores the style sheet. So how the picture looks is only
checked by eye.
