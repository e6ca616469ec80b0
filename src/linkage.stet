// One crank arm, rod and piston. `turned` is how far the crank is past the piston's top.
import ./angles { OnCircle, half_turn, on_circle }
import ./engine { Cylinder, Engine }

// The two lengths may be in any unit, and the methods answer in that unit. The range is for the
// proofs about rounding, and holds any lengths that a description can give, even as they're drawn.
pub data Linkage { arm: F64, rod: F64 } where 0.0001 <= arm <= rod <= 1e22

// This is inlined for the shake's inner loop.
pub inline fn in_millimeters(engine: Engine, cylinder: Cylinder) -> Linkage {
  Linkage { arm: F64(engine.stroke) / 2, rod: F64(cylinder.rod) }
}

// Whether two points that are this far apart along the cylinder's axis, and across it, are a rod's
// length apart. The margin is for rounding.
spec fn Linkage.is_rod_length(self, along: F64, across: F64, margin: F64) -> Bool {
  (along * along + across * across - @rod * @rod).abs() <= margin * @rod * @rod
}

// How far the piston's pin is from the crank's center.
pub fn Linkage.height(self, turned: Int) -> F64 {
  // The rod never changes length: the piston is always that far from the crank pin, and above it.
  claim @is_rod_length(result - @arm * on_circle(turned).cos, @arm * on_circle(turned).sin, 1e-11)
  claim result >= @arm * on_circle(turned).cos

  @height_over(on_circle(turned))
}

// This takes the pin and not its angle, to keep the sine and the cosine out of the proof.
fn Linkage.height_over(self, pin: OnCircle) -> F64 {
  claim @is_rod_length(result - @arm * pin.cos, @arm * pin.sin, 1e-11)
  claim result >= @arm * pin.cos

  along = @arm * pin.cos
  rise = @rise(pin)
  prove along.abs() <= 1.01 * @rod
  spec reach = (along + rise) - along
  prove (reach - rise).abs() <= 1e-14 * @rod
  prove (reach * reach - rise * rise).abs() <= 1e-13 * @rod * @rod
  along + rise
}

// How many degrees the rod leans from the cylinder's axis, toward the side that the pin is on.
pub fn Linkage.lean(self, turned: Int) -> F64 {
  // A rod that hangs from the piston at this angle ends on the crank pin.
  tested claim {
    lean = result.to_radians()
    across = @rod * lean.sin() - @arm * on_circle(turned).sin
    along = @height(turned) - @rod * lean.cos() - @arm * on_circle(turned).cos
    across.hypot(along) <= 1e-12 * @rod
  }

  pin = on_circle(turned)
  (@arm * pin.sin).atan2(@rise(pin)).to_degrees()
}

// The second derivative of `height` by the crank's angle in radians. It's exact, not a series.
pub fn Linkage.acceleration(self, turned: Int) -> F64 {
  pin = on_circle(turned)
  along = @arm * pin.cos
  across = @arm * pin.sin
  rise = @rise(pin)
  -along - (along * along - across * across) / rise - (along * across).powi(2) / rise.powi(3)
}

// The acceleration has a spike where the crank is square to the cylinder, which gets sharper as the
// rod gets shorter. This is about how many degrees it reaches to each side.
pub fn Linkage.spike_width(self) -> F64 { (@rise(on_circle(half_turn / 2)) / @arm).to_degrees() }

// How far the rod reaches along the cylinder's axis. This is Pythagoras, arranged so that rounding
// can't bring it to zero when the rod is barely longer than the arm.
fn Linkage.rise(self, pin: OnCircle) -> F64 {
  claim @is_rod_length(result, @arm * pin.sin, 1e-13)
  claim 0 <= result <= 1.01 * @rod

  along = @arm * pin.cos
  ((@rod - @arm) * (@rod + @arm) + along * along).sqrt()
}
