// A direct call is yellow and an echo is pink, wherever they're shown.
import extra/tui { Color }
import ./scenery { Rgb }

// The map has its own background, so it can have exact colors. Text takes the terminal's.
pub table Tint | on_map: Rgb        | in_text: Color {
  direct       | Rgb(255, 230, 110) | :yellow
  echo         | Rgb(255, 150, 230) | :magenta
}

pub fn tint_for(is_echo: Bool) -> Tint {
  if is_echo { :echo } else { :direct }
}
