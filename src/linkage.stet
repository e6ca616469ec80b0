// One crank arm, rod and piston. `turned` is how far the crank is past the piston's top.
import ./angles { half_turn, radians }
import ./engine { Cylinder, Engine }

// The two lengths may be in any unit, and the methods answer in that unit.
pub data Linkage { arm: F64, rod: F64 }

pub fn in_millimeters(engine: Engine, cylinder: Cylinder) -> Linkage {
  Linkage { arm: F64(engine.stroke) / 2, rod: F64(cylinder.rod) }
}

// How far the piston's pin is from the crank's center.
pub fn Linkage.height(self, turned: Int) -> F64 { @arm * radians(turned).cos() + @rise(turned) }

// How many degrees the rod leans from the cylinder's axis, toward the side that the pin is on.
pub fn Linkage.lean(self, turned: Int) -> F64 {
  (@arm * radians(turned).sin()).atan2(@rise(turned)).to_degrees()
}

// The second derivative of `height` by the crank's angle in radians. It's exact, not a series.
pub fn Linkage.acceleration(self, turned: Int) -> F64 {
  along = @arm * radians(turned).cos()
  across = @arm * radians(turned).sin()
  rise = @rise(turned)
  -along - (along * along - across * across) / rise - (along * across).powi(2) / rise.powi(3)
}

// The acceleration has a spike where the crank is square to the cylinder, which gets sharper as the
// rod gets shorter. This is about how many degrees it reaches to each side.
pub fn Linkage.spike_width(self) -> F64 { (@rise(half_turn / 2) / @arm).to_degrees() }

// How far the rod reaches along the cylinder's axis. This is Pythagoras, arranged so that rounding
// can't bring it to zero when the rod is barely longer than the arm.
fn Linkage.rise(self, turned: Int) -> F64 {
  ((@rod - @arm) * (@rod + @arm) + (@arm * radians(turned).cos()).powi(2)).sqrt()
}
