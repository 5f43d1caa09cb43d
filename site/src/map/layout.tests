type Box = u8 where it < 7

fn link(from: Size, to: Size) -> Link { Link { from, to } }

fn is_inside(point: Point, middle: Point) -> Bool {
  (point.x - middle.x).abs() <= box_width / 2.0 and (point.y - middle.y).abs() <= box_height / 2.0
}

test "a box goes below the longest way to it, and a loop's last link goes back up" {
  layout = lay_out(3, [link(0, 2), link(0, 1), link(1, 2), link(2, 1)])
  expect layout.centers.map(point => point.y) == [39.0, 203.0, 121.0]
  expect layout.paths.map(points => points.size) == [2, 4, 2, 2]
  expect layout.paths[2][0].y > layout.paths[2][1].y
}

test "boxes never overlap, and a link touches only its own two" (
  parents: [Box; 6],
  extra: List<(Box, Box)>,
) {
  var links = List.filled_by(6, at => link(Size(parents[at] % u8(at + 1)), Size(at + 1)))
  links.append(extra.map(((from, to)) => link(Size(from), Size(to))))
  layout = lay_out(7, links)

  for at, one in layout.centers {
    expect box_width / 2.0 <= one.x <= layout.width - box_width / 2.0 and one.y < layout.height
    expect layout.centers[..at].all(
      other => other.y != one.y or (other.x - one.x).abs() > box_width
    )
  }

  for at, points in layout.paths {
    expect is_inside(points[0], layout.centers[links[at].from])
    expect is_inside(points[points.size - 1], layout.centers[links[at].to])
    expect points[1..points.size - 1].all(
      point => not layout.centers.any(middle => is_inside(point, middle))
    )
  }
}

test "a fan of four leaves takes two rows" {
  layout = lay_out(5, [link(0, 1), link(0, 2), link(0, 3), link(0, 4)])
  expect layout.centers.map(point => point.y) == [39.0, 121.0, 203.0, 121.0, 203.0]
  expect layout.width < 3.2 * box_width
}
