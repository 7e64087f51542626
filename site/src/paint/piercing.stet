// The needle, and the bore that it leaves.
import browser
import vectors { vec2 }
import ../play/game { Game }
import ../play/needle { Needle }
import ../rules/grid { cell_at }
import ../wheel/bores { bore_width }
import ../wheel/shapes { angle_of, ease, origin }
import ./brushes { Pen, fill, glow, line, linear, path_of, stroke }
import ./hues { color_of_blue }

// Each end of a bore has the color of the crack that it opens into.
pub fn paint_bore(pen: Pen, needle: Needle, game: Game) {
  if game.seconds < needle.lands_at { return }
  path = line(needle.bore_start, needle.tip)
  pen.line_cap = :butt
  stroke(pen, path, "#14131a", bore_width)
  stroke(pen, path, "#6e6a6c", 13.0)
  pen.line_cap = :round
  stroke(pen, path, "#1e1616", 10.0)

  mold = game.cheese.mold
  colors = [needle.bore_start, needle.tip].map(end => {
    color = color_of_blue(mold.ripeness(cell_at(end)), mold.vigor[cell_at(end)])
    "rgb({color[0]} {color[1]} {color[2]} / {F64(color[3]) / 560.0})"
  })

  pen.stroke_style = linear(pen, needle.bore_start, needle.tip, [colors[0], colors[1]])
  pen.stroke(path)
}

// Puts the origin at the needle's tip, with the x axis running out to the rind.
pub fn face_along(pen: Pen, needle: Needle) {
  pen.translate(needle.tip.x, needle.tip.y)
  pen.rotate(angle_of(needle.entry - needle.tip))
}

pub fn paint_needle(pen: Pen, needle: Needle, seconds: F64) {
  depth = needle.depth(seconds)
  if depth <= 0.0 { return }
  pen.save()
  face_along(pen, needle)
  paint_flash(pen, seconds - needle.lands_at)
  pen.translate(needle.length() * (1.0 - depth), 0)
  pen.global_alpha = ease(0.0, 0.3, depth)

  end = needle.length() + 60.0
  steel = path_of([origin, vec2(70.0, -5.0), vec2(end, -6.0), vec2(end, 6.0), vec2(70.0, 5.0)])
  fill(pen, path_of([origin, vec2(end, 14.0), vec2(end, 30.0), vec2(70.0, 13.0)]), "#10060050")
  stroke(pen, steel, "#14161c", 1.4)
  pen.fill_style = linear(pen, vec2(0.0, -6.0), vec2(0.0, 6.0), [
    "#6c7686", "#ffffff", "#b4bfce", "#434b59", "#939dab",
  ])
  pen.fill(steel)

  handle = line(vec2(end, 0.0), vec2(end + 190.0, 0.0))
  stroke(pen, handle, "#4a2a14", 44.0)
  stroke(pen, handle, "#8a5a2e", 22.0)
  pen.restore()
}

fn paint_flash(pen: Pen, age: F64) {
  if age < 0.0 { return }
  pen.global_alpha = ease(0.9, 0.0, age)
  glow(pen, origin, 50.0 + 130.0 * age, ["#fffbe8", "#ffe9a860", "#ffe9a800"])
}
