// What a user is told about a refusal.

import interlock { Mark, Point, Refusal, Tile }
import ./helpers { at }

fn misfit_message(attempt: fn() fails Refusal) -> Text {
  attempt() catch refusal {
    expect refusal is :does_not_fit
    return "{refusal}"
  }

  panic("it wasn't refused")
}

test "someone who gives the wrong number of marks is told about marks" {
  var tile = Tile(:square_slide)
  two: List<Mark> = [:smooth, :sharp]
  expect misfit_message(() => tile.mark_bends(0, [:smooth])).contains("marks")
  expect misfit_message(() => tile.set_bends(0, [at(60, -30)], two)).contains("marks")
  expect load_message(tile, tile.edges, tile.marks[..3]).contains("marks")
}

fn load_message(tile: Tile, edges: List<List<Point>>, marks: [List<Mark>]) -> Text {
  misfit_message(() => { _ = Tile.from_edges(tile.scheme, edges, marks) })
}
