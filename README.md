# cutaway
Finds an engine's most even firing order, adds up its shake, and draws it running.

## Describing an engine
    name 45° V-twin     # optional
    stroke 100          # mm
    piston 500          # grams for each piston (default 500)
    rpm 3000            # the speed at which the shake is worked out (default 3000)
    spacing 100         # mm from one row to the next along the crank (default 100)
    order 1-2           # optional: which of the most even orders to use
    cylinder angle=-22.5 crank=0 rod=190 row=1
    cylinder angle=22.5  crank=0 rod=190 row=1

Look at the engine from the front, with the crank held still. Angles are degrees clockwise from
straight up, and the crank turns clockwise. Numbers may have up to three decimals. Cylinders are
numbered from 1 in the order of their lines.

- `angle` is where the cylinder points, and `crank` is where its crank pin points.
- `rod` is the rod's length in mm. It has to be longer than half the stroke.
- `row` is its place along the crank, from 1 at the front. It defaults to the cylinder's number.
- `order` picks among equally even orders, as in `1-5-3-6-2-4`. A `+` joins cylinders that fire
  together. An order that the crank doesn't allow, or that's less even than the best, is refused.
