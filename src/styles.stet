// The colors and weights that the parts of the screen share.
import extra/tui { Style }
import ./marks { Mark }

pub const muted = Style { dim: true }

pub fn style_of(mark: Mark) -> Style { Style { color: color_of(mark), bold: true } }

pub table color_of(mark: Mark) -> tui.Color {
  :fine              => :green
  :error or :figures => :red
  :recheck or :weak  => :yellow
  :added or :omitted => :magenta
}
