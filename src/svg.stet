// Small pieces of SVG that the drawing modules share.
import markup

pub fn number(value: F64, places: Int = 2) -> Text {
  require value.is_finite(), 0 <= places <= 100

  text = value.to_fixed(places).without_trailing_zeros()
  if text == "-0" { "0" } else { text }
}

// Moves `inner` to a point, and resizes it.
pub fn place(x: F64, y: F64, inner: Html, scale: F64 = 1) -> Html {
  "<g transform='translate({number(x)} {number(y)}) scale({scale})'>{inner}</g>\n"
}

// The background of a panel, with its title at the top left.
pub fn titled_card(title: Str, width: F64, height: F64) -> Html {
  """
    <rect class='card' width='{width}' height='{height}' rx='12'/>
    <text class='title' x='18' y='29'>{title}</text>
    """
}

expect number(100) == "100" and number(-0.001) == "0" and number(1.239) == "1.24"
