// All that has happened to a cheese, at about a byte a step. This is what a save holds, so the
// meaning of a mark must never change.
import ./mold { ticks_to_ripen }

// This long after a breath's last step in a chamber, nothing is growing there. Lingering adds air
// for 67 ticks, a cell takes that up in 140, and it spreads for 300 through the softest curd.
pub const ticks_to_settle = 520

// A longer rest than this changes nothing, so the remainder isn't written down.
pub const longest_rest = ticks_to_settle + ticks_to_ripen

// A step is written as its hop, which is the change in the spot's number. Most hops are small.
//
//   0 to 143    A hop from -24 to 23, and then 0, 1 or 2 ticks
//   144 to 207  From -32 to 31 strides, to add to the next hop
//   208         A piercing
//   209 to 255  From 1 to 47 ticks
const stride = 48
const first_stride_mark = 144
const piercing_mark = 208

// A step's spot is whatever the marks add up to, so it may not be in the maze at all.
pub type Move = step(to: Int) | pierce | wait(ticks: Int)

pub type Diary { pub readonly marks: List<u8> = [], spot: Size = 0, rest: Int = 0 }
  claim @spot == @marks.sum(hop_of)

// The walk that some marks tell of: the spot of each step in turn, and -1 for each piercing.
pub spec fn walk_in(marks: [u8]) -> [Int] {
  last = marks.last() else return []
  earlier = walk_in(marks[..marks.size - 1])
  if last < first_stride_mark { return earlier + [marks.sum(hop_of)] }
  if last == piercing_mark { earlier + [-1] } else { earlier }
}

pub spec fn walk_of(move: Move) -> [Int] {
  match move {
    :step(to) => [to]
    :pierce => [-1]
    :wait(_) => []
  }
}

pub fn Diary.new() -> Diary { Diary {} }

pub fn Diary.note_step(edit self, to: Size) {
  claim walk_in(@marks) == walk_in(old @marks) + [to]

  var hop = Int(to) - @spot
  while not (-24 <= hop <= 23) {
    invariant @marks.sum(hop_of) + hop == to and walk_in(@marks) == walk_in(old @marks)
    decreases (2 * hop + 1).abs()

    strides = (hop + 24).floor_div(stride).clamp(-32, 31)
    @marks.push(u8(first_stride_mark + 32 + strides))
    hop -= strides * stride
  }

  @marks.push(u8(3 * (hop + 24)))
  (@spot, @rest) = (to, 0)
}

pub fn Diary.note_piercing(edit self) {
  claim walk_in(@marks) == walk_in(old @marks) + [-1]

  @marks.push(piercing_mark)
  @rest = 0
}

pub fn Diary.note_tick(edit self) {
  claim walk_in(@marks) == walk_in(old @marks)

  if @rest >= longest_rest { return }
  @rest += 1
  if @marks.last() is some(last) and has_room_for_tick(last) {
    @marks[@marks.size - 1] = last + 1
  } else {
    @marks.push(piercing_mark + 1)
  }
}

fn has_room_for_tick(mark: u8) -> Bool {
  if mark < first_stride_mark { mark % 3 < 2 } else { piercing_mark < mark < 255 }
}

fn hop_of(mark: u8) -> Int {
  if mark < first_stride_mark { return Int(mark) / 3 - 24 }
  if mark < piercing_mark { (Int(mark) - first_stride_mark - 32) * stride } else { 0 }
}

fn ticks_of(mark: u8) -> Int {
  if mark < first_stride_mark { Int(mark) % 3 } else { max(Int(mark) - piercing_mark, 0) }
}

pub fn moves_in(marks: [u8]) -> List<Move> {
  claim result.flat_map(walk_of) == walk_in(marks)

  var moves = List<Move>(), spot = 0
  for i, mark in marks {
    invariant spot == marks[..i].sum(hop_of) and moves.flat_map(walk_of) == walk_in(marks[..i])

    spot += hop_of(mark)
    if mark < first_stride_mark { moves.push(:step(spot)) }
    if mark == piercing_mark { moves.push(:pierce) }
    if ticks_of(mark) > 0 { moves.push(:wait(ticks_of(mark))) }
  }

  moves
}
