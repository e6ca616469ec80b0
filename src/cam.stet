// The cam, which says when the valves open and close. Every cylinder has the same one.

// Crank degrees, as on a cam card.
pub type CardAngle = Tenths where -45 <= it <= 135
pub type Tenths = Decimal(1)

// A valve opens this far before its own stroke begins, and closes this far after that ends.
pub data Lobe { opens: CardAngle, closes: CardAngle }

pub data Cam { intake: Lobe, exhaust: Lobe }
