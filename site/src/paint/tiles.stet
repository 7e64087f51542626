// A coat of the glass is too slow to paint at every frame, so it's kept in square tiles, as a map
// is. One tile covers the wheel at level 0, and each level has twice as many across as the last.
import browser
import vectors { vec2 }
import ../play/camera { Frame }
import ../rules/grid { Point }
import ../wheel/tracery { rind_radius }
import ./brushes { Pen, look_through, new_pen }
import ./glass { Coat, Glass }

const tile_pixels = 512
const finest_level = 4
const wheel_width: F64 = 2.0 * rind_radius + 4.0

data Tile { level: Int, column: Int, row: Int }

fn Tile.width(self) -> F64 { wheel_width / F64(1 << @level) }

// The top left corner of this tile, or with `offset` 1.0, its bottom right.
fn Tile.corner(self, offset: F64) -> Point {
  vec2(F64(@column), F64(@row)).map(line => (line + offset) * @width() - wheel_width / 2.0)
}

fn Tile.is_near(self, frame: Frame, margin: F64) -> Bool {
  frame.shows(@corner(0.5), @width() / 2.0 + margin)
}

fn Tile.parent(self) -> Tile {
  Tile { level: @level - 1, column: @column / 2, row: @row / 2 }
}

pub data Layer { coat: Coat, painted: Map<Tile, HTMLCanvasElement> = Map() }

// Paints up to `budget` new tiles. A coarser tile stands in for any that has to wait its turn.
pub fn Layer.draw(edit self, pen: Pen, glass: Glass, frame: Frame, budget: Int) {
  sharpness = F64(pen.canvas.width) / frame.size.x
  tiles = tiles_for(frame, sharpness)
  @painted.retain((tile, _) => tile.level <= 2 or tile.is_near(frame, 400.0))
  for i, tile in tiles.filter(tile => not @painted.has(tile)) {
    if i < budget or @stand_in(tile) is none { @painted[tile] = paint_tile(tile, glass, @coat) }
  }

  pen.save()
  pen.reset_transform()
  for tile in tiles {
    source = @stand_in(tile) else panic("a tile with no stand-in has just been painted")
    density = F64(tile_pixels) / source.width()
    part = (tile.corner(0.0) - source.corner(0.0)) * density
    span = tile.width() * density

    // Tiles meet on whole pixels, so that no line shows between them.
    from = (frame.to_screen(tile.corner(0.0)) * sharpness).map(F64.round)
    size = (frame.to_screen(tile.corner(1.0)) * sharpness).map(F64.round) - from
    pen.draw_image(@painted[source], part.x, part.y, span, span, from.x, from.y, size.x, size.y)
  }

  pen.restore()
}

fn Layer.stand_in(self, tile: Tile) -> Tile? {
  if @painted.has(tile) { return tile }
  if tile.level > 0 { @stand_in(tile.parent()) } else { none }
}

// The tiles that are on the screen or soon will be, at a level that's fine enough for it.
fn tiles_for(frame: Frame, sharpness: F64) -> List<Tile> {
  across = wheel_width * frame.scale * sharpness / F64(tile_pixels)
  level = (across.log2() - 0.2).ceil().to_int_clamped(0, finest_level)
  var tiles = List<Tile>()
  for row in 0..1 << level {
    for column in 0..1 << level { tiles.push(Tile { level, column, row }) }
  }

  tiles.filter(tile => tile.is_near(frame, 60.0))
}

fn paint_tile(tile: Tile, glass: Glass, coat: Coat) -> HTMLCanvasElement {
  pen = new_pen(tile_pixels, tile_pixels)
  pixels = F64(tile_pixels)
  frame = Frame {
    middle: tile.corner(0.5),
    scale: pixels / tile.width(),
    size: vec2(pixels, pixels),
  }

  look_through(pen, frame)
  glass.paint(pen, coat, frame)
  pen.canvas
}
