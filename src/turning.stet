// Turns some of the tiles, for older pupils.
import random { Rng }
import ./grid { side }
import ./tiles { Line, Spot, Tile }

// An edge of a printed tile, with the direction from the tile's middle to it.
pub table Edge | across: Int | down: Int {
  top          | 0           | -1
  right        | 1           | 0
  bottom       | 0           | 1
  left         | -1          | 0
}

pub type Percent = Int where 0 <= it <= 100

// A tile as it's printed. The square's top is at the `marked` edge.
pub data Card { printed: Tile, marked: Edge }

// Returns where a spot goes when the square's top is turned to this edge.
fn turn_spot(spot: Spot, marked: Edge) -> Spot {
  // The middle of the square's top lands on the middle of the marked edge.
  claim if spot.x == side / 2 and spot.y == 0 {
    2 * result.x == (1 + marked.across) * side and 2 * result.y == (1 + marked.down) * side
  }

  match marked {
    :top => spot
    :right => Spot { x: side - spot.y, y: spot.x }
    :bottom => Spot { x: side - spot.x, y: side - spot.y }
    :left => Spot { x: spot.y, y: side - spot.x }
  }
}

// Returns what a pupil sees when she turns the page so that the marked edge points up.
fn upright_spot(spot: Spot, marked: Edge) -> Spot {
  // It's a true turn and not a mirror image. From the middle, up is the way that the mark points,
  // and right is a quarter turn clockwise from that.
  spec x = spot.x - side / 2
  spec y = spot.y - side / 2
  claim side / 2 - result.y == x * marked.across + y * marked.down
  claim result.x - side / 2 == y * marked.across - x * marked.down

  match marked {
    :top => spot
    :right => Spot { x: spot.y, y: side - spot.x }
    :bottom => Spot { x: side - spot.x, y: side - spot.y }
    :left => Spot { x: side - spot.y, y: spot.x }
  }
}

pub fn Card.upright(self) -> Tile {
  // The claims about the puzzle's ink rely on this really following the mark.
  claim result.square == @printed.square and result.lines.size == @printed.lines.size
  claim every i, line in @printed.lines {
    result.lines[i].from == upright_spot(line.from, @marked)
      and result.lines[i].to == upright_spot(line.to, @marked)
  }

  lines = @printed.lines.map(line => {
    Line { from: upright_spot(line.from, @marked), to: upright_spot(line.to, @marked) }
  })

  Tile { square: @printed.square, lines }
}

fn turn(tile: Tile, marked: Edge) -> Card {
  claim result.marked == marked and result.upright() == tile

  lines = tile.lines.map(line => {
    Line { from: turn_spot(line.from, marked), to: turn_spot(line.to, marked) }
  })

  Card { printed: Tile { square: tile.square, lines }, marked }
}

// Returns the edge to mark on each tile. The share is rounded up, so any at all turns one.
fn choose_marks(count: Size, share: Percent, edit rng: Rng) -> List<Edge> {
  claim result.size == count

  turned_count = (count * share).ceil_div(100)
  var marks = List.filled(count, Edge.top)
  for i in 0..turned_count { marks[i] = [Edge.right, :bottom, :left][rng.below(3)] }

  rng.shuffle(edit marks)
  marks
}

pub fn turn_some(shuffled: [Tile], share: Percent, edit rng: Rng) -> List<Card> {
  // Following the marks gives back every tile, in the same place.
  claim result.size == shuffled.size
  claim every i in 0..shuffled.size { result[i].upright() == shuffled[i] }

  marks = choose_marks(shuffled.size, share, edit rng)
  List.filled_by(shuffled.size, i => turn(shuffled[i], marks[i]))
}
