// How blue wakes, creeps and ripens.
//
// Each cell has a vigor, and is blue once that's above zero. Air raises the vigor of the cell that
// it reaches. A cell passes its vigor on to those that it touches, less what their firmness takes,
// so blue runs far along soft veins and soon stops in firm curd.
import ./grid { Cell, are_touching, cell_count, side }

pub const ticks_a_second = 20

// How long blue takes to go from sea green to cobalt.
pub const ticks_to_ripen = 50 * ticks_a_second

// The larger this is, the longer a cell takes to use its air.
const slowness = 16_000

// What blue grows in: the chamber that each cell belongs to, and how firm it is.
pub data Paste { chambers: List<u8>, firmness: List<u8> }
  where chambers.size == cell_count and firmness.size == cell_count

pub type Mold {
  pub readonly paste: Paste,
  // The cells that air has reached, and the vigor that it will bring each of them to.
  pub readonly air: Map<Cell, u16>,
  pub readonly vigor: List<u16>,
  pub readonly woke_at: List<Int>,
  pub readonly now: Int,
  // The cells whose vigor rose in the last tick, and which have yet to pass that on.
  pub readonly growing: List<Cell>,
  is_growing: List<Bool>,
  fed_by: ProofOnly<List<Cell>>,
}
  claim @vigor.size == cell_count and @woke_at.size == cell_count
  claim @is_growing.size == cell_count and @fed_by.size == cell_count
  claim @now >= 0 and every tick in @woke_at { 0 <= tick <= @now }
  // Blue that has had no air touches stronger blue in the same chamber.
  claim every cell in 0..cell_count {
    if @vigor[cell] > 0 and not @air.has(cell) {
      are_touching(cell, @fed_by[cell])
        and @vigor[@fed_by[cell]] > @vigor[cell]
        and @paste.chambers[@fed_by[cell]] == @paste.chambers[cell]
    }
  }

pub fn Mold.new(take paste: Paste) -> Mold {
  claim result.air.size == 0 and result.paste == paste
  claim every cell in 0..cell_count { not result.is_blue(cell) }

  Mold {
    paste,
    air: Map(),
    vigor: List.filled(cell_count, u16(0)),
    woke_at: List.filled(cell_count, 0),
    now: 0,
    growing: [],
    is_growing: List.filled(cell_count, false),
    fed_by: proof_only(List.filled(cell_count, Cell(0))),
  }
}

pub fn Mold.is_blue(self, cell: Cell) -> Bool { @vigor[cell] > 0 }

pub fn Mold.air_at(self, cell: Cell) -> u16 { @air.get(cell) else 0 }

// This runs from 0, for blue that has just woken, to `ticks_to_ripen`.
pub fn Mold.ripeness(self, cell: Cell) -> Int {
  if @is_blue(cell) { (@now - @woke_at[cell]).clamp(0, ticks_to_ripen) } else { 0 }
}

// No blue is thinner or younger than it was.
pub spec fn has_not_faded(before: Mold, after: Mold) -> Bool {
  after.now >= before.now and every cell in 0..cell_count {
    after.vigor[cell] >= before.vigor[cell]
      and (before.vigor[cell] == 0 or after.woke_at[cell] == before.woke_at[cell])
  }
}

// Any blue that's new has all of its ripening still to come.
spec fn has_woken_fresh(before: Mold, after: Mold) -> Bool {
  every cell in 0..cell_count {
    if before.vigor[cell] == 0 and after.vigor[cell] > 0 { after.woke_at[cell] == after.now }
  }
}

pub proof fn blue_only_deepens(before: Mold, after: Mold, cell: Cell) {
  require has_not_faded(before, after)

  claim if before.is_blue(cell) { after.is_blue(cell) }
  claim after.ripeness(cell) >= before.ripeness(cell)
}

pub fn Mold.give_air(edit self, cell: Cell, amount: u16) {
  claim has_not_faded(old self, self) and @paste == old @paste
  claim every other: Cell { @air.has(other) == (other == cell or (old @air).has(other)) }

  @air[cell] = max(amount, @air_at(cell))
}

// Lets one tick pass.
pub fn Mold.grow(edit self) {
  claim has_not_faded(old self, self) and has_woken_fresh(old self, self)
  claim @air == old @air and @paste == old @paste and @now == old @now + 1
  claim every cell: Cell {
    if @air_at(cell) > 0 { @is_blue(cell) }
  }

  @grow_from(@air.keys())
}

// The same, but only these cells take up their air.
pub fn Mold.grow_from(edit self, sources: [Cell]) {
  claim has_not_faded(old self, self) and has_woken_fresh(old self, self)
  claim @air == old @air and @paste == old @paste and @now == old @now + 1
  claim every cell in sources { @air_at(cell) == 0 or @is_blue(cell) }

  @now += 1
  @spread()
  for cell in sources { @take_up_air(cell) }
}

// Grows at once all the blue that the air in these cells will ever pay for. Blue that was growing
// already is left as it is, so the cells should be in chambers that have none.
pub fn Mold.settle(edit self, sources: [Cell]) {
  claim has_not_faded(old self, self)
  claim @air == old @air and @paste == old @paste and @now == old @now

  elsewhere = replace(edit @growing, [])
  for cell in sources {
    if @air.get(cell) is some(amount) and amount > @vigor[cell] { @strengthen(cell, amount, cell) }
  }

  while not @growing.is_empty() { @spread() }
  @growing = elsewhere
}

fn Mold.spread(edit self) {
  claim has_not_faded(old self, self) and has_woken_fresh(old self, self)
  claim @air == old @air and @paste == old @paste and @now == old @now

  for cell in replace(edit @growing, []) {
    @is_growing[cell] = false
    @spread_from(cell)
  }
}

// Blue wakes quickly, so that it's seen right behind the breath, and then slows to a creep.
fn Mold.take_up_air(edit self, cell: Cell) {
  amount = @air.get(cell) else return
  unused = Int(amount) - @vigor[cell]
  if unused <= 0 { return }
  gain = min(unused, 3 + unused * unused / slowness)
  @strengthen(cell, u16(@vigor[cell] + gain), cell)
}

fn Mold.spread_from(edit self, cell: Cell) {
  claim has_not_faded(old self, self) and has_woken_fresh(old self, self)
  claim @air == old @air and @paste == old @paste

  if not (0 < cell % side < side - 1 and 0 < cell / side < side - 1) { return }

  // A corner is about half as far again as a side, which keeps a bloom round.
  @feed(cell - 1, cell, 2)
  @feed(cell + 1, cell, 2)
  @feed(cell - side, cell, 2)
  @feed(cell + side, cell, 2)
  @feed(cell - side - 1, cell, 3)
  @feed(cell - side + 1, cell, 3)
  @feed(cell + side - 1, cell, 3)
  @feed(cell + side + 1, cell, 3)
}

// Inlining this and `strengthen` doubles the speed of growth in a browser.
inline fn Mold.feed(edit self, cell: Cell, from: Cell, distance: u16) {
  proved require are_touching(cell, from) and 1 <= distance <= 3
  claim has_not_faded(old self, self) and has_woken_fresh(old self, self)
  claim @air == old @air and @paste == old @paste

  left = i32(@vigor[from]) - i32(distance) * (i32(@paste.firmness[cell]) + 1)
  if left > @vigor[cell] and @paste.chambers[cell] == @paste.chambers[from] {
    @strengthen(cell, u16(left), from)
  }
}

inline fn Mold.strengthen(edit self, cell: Cell, vigor: u16, from: Cell) {
  proved require vigor > @vigor[cell]
  proved require @air.has(cell)
    or (are_touching(cell, from)
      and @vigor[from] > vigor
      and @paste.chambers[from] == @paste.chambers[cell])

  if @vigor[cell] == 0 { @woke_at[cell] = @now }
  @vigor[cell] = vigor
  @fed_by = proof_only(@fed_by[..cell] + [from] + @fed_by[cell + 1..])
  if not @is_growing[cell] {
    @is_growing[cell] = true
    @growing.push(cell)
  }
}

// An unbroken line of blue, all in one chamber, from this cell to one that air has reached.
pub spec fn Mold.thread(self, cell: Cell) -> [Cell] {
  require @is_blue(cell)
  decreases 65535 - @vigor[cell]
  claim result.size > 0 and result[0] == cell and @air.has(result[result.size - 1])
  claim every link in result {
    @is_blue(link) and @paste.chambers[link] == @paste.chambers[cell]
  }

  claim every i in 1..result.size { are_touching(result[i - 1], result[i]) }

  if @air.has(cell) { [cell] } else { [cell] + @thread(@fed_by[cell]) }
}
