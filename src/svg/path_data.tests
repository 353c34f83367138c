// Lists each curve's middle and end, with a bar wherever the pen is lifted.
fn traced(text: Str) -> Text {
  read(text)
    .map(outline => {
      points = [outline[0].point_at(0.0)]
        + outline.flat_map(curve => [curve.point_at(0.5), curve.point_at(1.0)])
      points.map(point => "{point.x.round_to(6) + 0.0},{point.y.round_to(6) + 0.0}").join(" ")
    })
    .join(" | ")
}

fn complaint(text: Str) -> Text {
  _ = read(text) catch e { return e.message }
  "accepted"
}

test "straight lines, absolute and relative" {
  expect traced("M2 2 L4 2 V6 H2 Z") == "2,2 3,2 4,2 4,4 4,6 3,6 2,6 2,4 2,2"
  expect traced("m2 2 l2 0 v4 h-2 z") == traced("M2 2 L4 2 V6 H2 Z")
}

test "more numbers repeat a command, and after a move they draw lines" {
  expect traced("M0 0 2 0 2 2") == "0,0 1,0 2,0 2,1 2,2"
  expect traced("m1 1 2 0 0 2") == "1,1 2,1 3,1 3,2 3,3"
}

test "a move lifts the pen, and Z takes it back to the start" {
  expect traced("M9 9 M0 0 h2 M4 4 h2 z m0 2 v2")
    == "0,0 1,0 2,0 | 4,4 5,4 6,4 5,4 4,4 | 4,6 4,7 4,8"
  expect traced("M2 2 h2 z v2") == "2,2 3,2 4,2 3,2 2,2 | 2,2 2,3 2,4"
  expect traced(" ") == ""
}

test "numbers and flags may be run together" {
  expect traced("M.5.5-1.5+25e-1") == "0.5,0.5 -0.5,1.5 -1.5,2.5"
  expect traced("M2. 0a5 5 0 018 0") == "2,0 6,-2 10,0"
}

test "S and T mirror a control point, but only one of their own kind" {
  expect traced("M0 0 C0 4 8 4 8 0 s8 -4 8 0") == "0,0 4,3 8,0 12,-3 16,0"
  expect traced("M0 0 Q4 4 8 0 t8 0 8 0") == "0,0 4,2 8,0 12,-2 16,0 20,2 24,0"
  expect traced("M0 0 q4 4 8 0 S16 8 16 0") == "0,0 4,2 8,0 12,3 16,0"
}

test "a mistake is named" {
  expect complaint("L1 1") == "a path has to start with M"
  expect complaint("M1 1 L2") == "expected a number"
  expect complaint("M1 1 X2 2") == "X isn't a path command"
  expect complaint("M1 1 z 2 2") == "expected a command"
  expect complaint("M1 1 A1 1 0 2 0 5 5") == "expected 0 or 1 for an arc's flag"
  expect complaint("M1 1e999") == "expected a number"  // It would be infinite.
}
