// A picture of the mold, with a pixel for each cell. It's kept up to date a patch at a time, and
// only where something is growing or ripening.
import browser
import ../rules/grid { Cell, cell_count, reach, side }
import ../rules/mold { Mold, ticks_to_ripen }
import ./brushes { Pen, new_pen }
import ./hues { color_of_blue, deepest_vigor, vigor_seen }

const patch_side = 32
const patches_across = side / patch_side

// The palette has a color for every step of ripeness with every step of vigor.
const ticks_a_shade = 10
const vigor_a_shade = 8
const vigor_shades = deepest_vigor / vigor_a_shade + 1
const shade_count = (ticks_to_ripen / ticks_a_shade + 1) * vigor_shades

// The ticks at which blue last grew in a patch, and at which it was last painted.
data Patch { grew_at: Int = 0, painted_at: Int = 0 }

fn Patch.is_stale(self, now: Int) -> Bool {
  is_ripening = @painted_at < @grew_at + ticks_to_ripen
  @painted_at < @grew_at or (is_ripening and now - @painted_at >= ticks_a_shade)
}

pub type Stain { pen: Pen, palette: List<u8>, patches: Map<Int, Patch> }

pub fn Stain.new(mold: Mold) -> Stain {
  var palette = List<u8>()
  for shade in 0..shade_count {
    palette.extend(
      color_of_blue(shade / vigor_shades * ticks_a_shade, shade % vigor_shades * vigor_a_shade)
    )
  }

  var stain = Stain { pen: new_pen(side, side), palette, patches: Map() }

  // Going by when it woke keeps ripe blue from being painted again and again.
  for cell in 0..cell_count {
    if mold.is_blue(cell) { stain.note_cell(cell, mold.woke_at[cell]) }
  }

  stain
}

// This has to be called after every tick.
pub fn Stain.note_growth(edit self, mold: Mold) {
  for cell in mold.growing { @note_cell(cell, mold.now) }
}

fn Stain.note_cell(edit self, cell: Cell, tick: Int) {
  number = cell / side / patch_side * patches_across + cell % side / patch_side
  edit patch = @patches.get_or_insert(number, Patch {})
  patch.grew_at = max(patch.grew_at, tick)
}

pub fn Stain.draw(edit self, pen: Pen, mold: Mold) {
  for number in @patches.keys() {
    if @patches[number].is_stale(mold.now) {
      @paint_patch(number, mold)
      @patches[number].painted_at = mold.now
    }
  }

  pen.draw_image(@pen.canvas, -reach, -reach, 2.0 * reach, 2.0 * reach)
}

fn Stain.paint_patch(self, number: Int, mold: Mold) {
  left = number % patches_across * patch_side
  top = number / patches_across * patch_side
  var pixels = List.filled(4 * patch_side * patch_side, u8(0))
  for y in 0..patch_side {
    for x in 0..patch_side {
      cell = (top + y) * side + left + x
      if not mold.is_blue(cell) { continue }
      depth = vigor_seen(mold.vigor[cell], mold.paste.firmness[cell]) / vigor_a_shade
      shade = mold.ripeness(cell) / ticks_a_shade * vigor_shades + depth
      for part in 0..4 {
        pixels[4 * (y * patch_side + x) + part] = @palette[4 * shade + part]
      }
    }
  }

  @pen.put_image_data(ImageData(Uint8ClampedArray(pixels), patch_side), left, top)
}
