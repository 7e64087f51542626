// The outline of each curd, as a pane of glass.
import ../rules/grid { Point }
import ./cracks { Seam }
import ./curds { Chamber }
import ./shapes { cut, rounded }

const crack_width = 13.0
const shut_seam_width = 1.0

pub fn outline_of_pane(chamber: Chamber, curd: Size, open_seams: [Seam]) -> List<Point> {
  middle = chamber.curds[curd].middle
  var outline = chamber.outline
  for i, other in chamber.curds {
    facing = (other.middle - middle).normalize() else continue
    gap = if open_seams.has((min(i, curd), max(i, curd))) { crack_width } else { shut_seam_width }
    outline = cut(outline, middle.mix(other.middle, 0.5) - facing * (gap / 2.0), facing)
  }

  rounded(outline, 5.0).map(point => chamber.bend(point))
}
