fn outlines_of(element: Str) -> List<Outline> {
  [:start(tag)] = html.tokens(element) else panic("one tag")
  outlines(Shape.from_name(tag.name) else panic("a shape"), tag)
}

// Lists where each curve starts, or the point that's the fraction `t` along it.
fn points_of(element: Str, t: F64 = 0.0) -> Text {
  var points = outlines_of(element).flat_map(outline => outline.map(curve => curve.point_at(t)))
  points.dedup()
  points.map(point => "{point.x.round_to(2) + 0.0},{point.y.round_to(2) + 0.0}").join(" ")
}

test "lines, polylines and polygons" {
  expect points_of("<line x1='1' y1='2' x2='3'/>", 0.5) == "2,1"
  expect points_of("<polyline points='0,0 4,0 4,2'/>", 1.0) == "4,0 4,2"
  expect points_of("<polygon points='0,0 4,0 4,2'/>", 1.0) == "4,0 4,2 0,0"
}

test "a rectangle's corners may be rounded, by at most half of a side" {
  expect points_of("<rect x='1' y='2' width='8' height='4'/>") == "1,2 9,2 9,6 1,6 1,2"
  expect points_of("<rect width='8' height='4' rx='3'/>") == "3,0 5,0 8,2 5,4 3,4 0,2"
  expect points_of("<rect width='8' height='4' ry='1'/>", 0.5).starts_with("4,0 7.71,0.29 8,2")
}

test "circles and ellipses" {
  expect points_of("<circle cx='5' cy='6' r='2'/>", 0.25) == "5,8"
  expect points_of("<ellipse rx='3' ry='1'/>", 0.5) == "-3,0"
  expect points_of("<ellipse rx='3' ry='1'/>", 0.75) == "0,-1"
}

expect points_of("<line x1='1in' y1='25.4mm'/>") == "96,96"
expect points_of("<line x1='{each("72pt", "6pc", "2.54cm", "96px")}'/>") == "96,0"

test "a shape with no size draws nothing" {
  expect outlines_of(each("<circle/>", "<rect width='3'/>", "<polygon points='1 1'/>", "<path/>"))
    .is_empty()
}

test "a size that can't be used is refused" {
  expect outlines_of(
    each("<circle r='-1'/>", "<circle r='5%'/>", "<polygon points='1 1 2'/>")
  ) fails scan.ParseError { .. }
}
