// Lays out a graph in rows from the top down. A link that skips a row gets a lane of its own there,
// so it never passes behind a box.

pub const box_width = 134.0
pub const box_height = 46.0
const lane_width = 8.0
const gap = 10.0
const row_pitch = 82.0
const margin = 16.0
const roomy_row = 3

pub data Point { x: F64, y: F64 }

// Boxes are known by their numbers. Box 0 is the top one, and leads to all the others.
pub data Link { from: Size, to: Size }

// A link's points go from the edge of one box to the edge of the other.
pub data Layout { width: F64, height: F64, centers: List<Point>, paths: List<List<Point>> }

// A box or a lane. `above` has the slots in the row above that lead to it. Of two that want
// the same place, the one with the lower rank goes on the left.
data Slot { row: Size, width: F64, rank: Int, above: List<Size> = [], x: F64 = 0.0 }

pub fn lay_out(box_count: Size, links: [Link]) -> Layout {
  rows = staggered(rows_of(box_count, links), links)
  var slots = List.filled_by(box_count, at => Slot { row: rows[at], width: box_width, rank: at })

  // Short links get the inner lanes, so that they needn't cross long ones to reach their boxes.
  var chains = List.filled(links.size, List<Size>())
  by_length = List
    .filled_by(links.size, at => at)
    .sorted_by(at => (Int(rows[links[at].to]) - rows[links[at].from]).abs())
  for at in by_length {
    chains[at] = add_lanes(edit slots, links[at], is_leaf(links, links[at].to))
  }

  row_count = (rows.max() else 0) + 1
  for row in 1..row_count { place_row(edit slots, row) }

  left = (slots.map(slot => slot.x - slot.width / 2.0).min() else 0.0) - margin
  for edit slot in slots { slot.x -= left }
  Layout {
    width: (slots.map(slot => slot.x + slot.width / 2.0).max() else 0.0) + margin,
    height: F64(row_count - 1) * row_pitch + box_height + 2.0 * margin,
    centers: slots[..box_count].map(slot => center(slot)),
    paths: List.filled_by(links.size, at => path(slots, chains[at], links[at])),
  }
}

// Each box goes below all that lead to it, apart from those that close a loop.
fn rows_of(box_count: Size, links: [Link]) -> List<Size> {
  var seen = List.filled(box_count, false), finished = List<Size>()
  visit(links, 0, edit seen, edit finished)

  var rows = List.filled(box_count, Size(0))
  for at, box in reverse finished {
    for link in links {
      if link.from == box and finished[..at].has(link.to) {
        rows[link.to] = max(rows[link.to], rows[box] + 1)
      }
    }
  }

  rows
}

// A crowded row would shrink the whole picture, so every other leaf in it drops to the next.
fn staggered(rows: [Size], links: [Link]) -> List<Size> {
  var lowered = List<Size>()
  for box, row in rows {
    is_crowded = rows.count(other => other == row) > roomy_row
    is_second = rows[..box].count(other => other == row) % 2 == 1
    lowered.push(if is_crowded and is_second and is_leaf(links, box) { row + 1 } else { row })
  }

  lowered
}

fn is_leaf(links: [Link], box: Size) -> Bool { links.all(link => link.from != box) }

fn visit(links: [Link], box: Size, edit seen: List<Bool>, edit finished: List<Size>) {
  seen[box] = true
  for link in links {
    if link.from == box and not seen[link.to] { visit(links, link.to, edit seen, edit finished) }
  }

  finished.push(box)
}

// Gives the slots that a link passes through, from the upper box to the lower.
fn add_lanes(edit slots: List<Slot>, link: Link, is_to_leaf: Bool) -> List<Size> {
  if link.from == link.to { return [link.from] }

  (upper, lower) = if slots[link.from].row < slots[link.to].row {
    (link.from, link.to)
  } else {
    (link.to, link.from)
  }

  var chain: List<Size> = [upper]
  (first_row, end_row) = (slots[upper].row + 1, slots[lower].row)
  for row in first_row..end_row {
    chain.push(slots.size)
    slots.push(Slot {
      row: Size(row),
      width: lane_width,
      rank: if is_to_leaf { lower } else { slots.size },
    })
  }

  chain.push(lower)
  for at in 1..chain.size { slots[chain[at]].above.push(chain[at - 1]) }
  chain
}

// Puts each slot under those that lead to it, as nearly as its neighbors allow.
fn place_row(edit slots: List<Slot>, row: Int) {
  var wishes = List<(F64, Size)>()
  for at, slot in slots {
    if slot.row == row {
      wishes.push((slot.above.sum(other => slots[other].x) / F64(max(slot.above.size, 1)), at))
    }
  }

  wishes.sort_with((a, b) => a.0 < b.0 or (a.0 == b.0 and slots[a.1].rank < slots[b.1].rank))
  var edge: F64? = none, drift = 0.0
  for (wish, at) in wishes {
    half = slots[at].width / 2.0
    slots[at].x = if edge is some(taken) { max(wish, taken + gap + half) } else { wish }
    edge = slots[at].x + half
    drift += slots[at].x - wish
  }

  for (_, at) in wishes { slots[at].x -= drift / F64(wishes.size) }
}

fn center(slot: Slot) -> Point {
  Point { x: slot.x, y: margin + box_height / 2.0 + F64(slot.row) * row_pitch }
}

fn path(slots: [Slot], chain: [Size], link: Link) -> List<Point> {
  half = box_height / 2.0
  if link.from == link.to {
    middle = center(slots[link.from])
    return [
      Point { x: middle.x + 30.0, y: middle.y + half },
      Point { x: middle.x + 41.0, y: middle.y + half + 16.0 },
      Point { x: middle.x + 52.0, y: middle.y + half },
    ]
  }

  // A link that goes back up is set to one side, or it would hide one that comes straight down.
  is_upward = chain[0] != link.from
  aside = if is_upward { 14.0 } else { 0.0 }
  var points = List<Point>()
  for at, slot in chain {
    Point { x, y } = center(slots[slot])
    if at == 0 {
      points.push(Point { x: toward(x, slots[chain[1]].x) + aside, y: y + half })
    } else if at == chain.size - 1 {
      points.push(Point { x: toward(x, slots[chain[at - 1]].x) + aside, y: y - half })
    } else {
      points.extend([Point { x, y: y - half }, Point { x, y: y + half }])
    }
  }

  if is_upward { points.reverse() }
  points
}

// Links spread along a box's edge, each toward where it's going.
fn toward(x: F64, target: F64) -> F64 { x + ((target - x) * 0.35).clamp(-40.0, 40.0) }

// An SVG path through the points, which is upright at each of them.
pub fn curve(points: [Point]) -> Text {
  var text = "M{points[0].x.to_fixed(1)} {points[0].y.to_fixed(1)}"
  for at in 1..points.size {
    (from, to) = (points[at - 1], points[at])
    middle = ((from.y + to.y) / 2.0).to_fixed(1)
    text.add(
      " C{from.x.to_fixed(1)} {middle} {to.x.to_fixed(1)} {middle} {to.x.to_fixed(1)} {to.y.to_fixed(1)}"
    )
  }

  text
}

pub fn arrowhead(points: [Point]) -> Text {
  (before, tip) = (points[points.size - 2], points[points.size - 1])
  back = if before.y < tip.y { -7 } else { 7 }
  "M{tip.x.to_fixed(1)} {tip.y.to_fixed(1)} l-4.5 {back} h9 z"
}
