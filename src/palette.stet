// The colors that mean the same in the cutaway, the strip and the diagram.
import ./cam { Valve }
import ./strokes { Stroke }

pub table stroke_color(stroke: Stroke) -> Str {
  :burn    => "#f2542d"
  :expel   => "#7d7f87"
  :draw_in => "#3aa7e0"
  :squeeze => "#9b7bea"
}

// For marking when a valve is open. These have to stand out beside the strokes' colors.
pub table valve_color(valve: Valve) -> Str {
  :intake  => "#8ff0ff"
  :exhaust => "#ffbe8a"
}
