// What a user is told about a refusal.

import interlock { ColorError, Mark, Point, Refusal, Scheme, Tile, WindowError }
import ./helpers { at, curvy, window_at }

expect "{Refusal.is_corner}"
  == "a corner can't be marked or removed, and has to stay at the end of its edge"

expect "{Refusal.too_many_points(1_000_000)}"
  == "the outline would have more points than the limit of 1,000,000"

expect "{ColorError.bad_color_count}" == "the number of colors has to be from 2 to 6"
expect "{ColorError.too_few_colors(3)}" == "the scheme needs 3 colors to keep neighbors different"

fn misfit_message(attempt: fn() fails Refusal) -> Text {
  attempt() catch refusal {
    expect refusal is :does_not_fit
    return "{refusal}"
  }

  panic("it wasn't refused")
}

test "someone who gives the wrong number of marks is told about marks" {
  var tile = Tile(:square_slide)
  two: List<Mark> = [:smooth, :sharp]
  expect misfit_message(() => tile.mark_bends(0, [:smooth])).contains("marks")
  expect misfit_message(() => tile.set_bends(0, [at(60, -30)], two)).contains("marks")
  expect load_message(tile, tile.edges, tile.marks[..3]).contains("marks")
}

fn load_message(tile: Tile, edges: List<List<Point>>, marks: [List<Mark>]) -> Text {
  misfit_message(() => { _ = Tile.from_edges(tile.scheme, edges, marks) })
}

test "whatever is wrong with the marks, in an edit or a saved tile, the message speaks of marks" {
  var tile = curvy(each(Scheme.all), 1)
  for edge, own in copy tile.marks {
    bends = copy tile.edges[edge][1..own.size - 1]
    for count in 0..own.size {
      if count == bends.size { continue }
      expect misfit_message(() => tile.mark_bends(edge, own[..count])).contains("marks")
      expect misfit_message(() => tile.set_bends(edge, bends, own[..count])).contains("marks")
    }

    // A changed mark makes a corner smooth, or a bend differ from its copy.
    for index, mark in own {
      other = if mark is :sharp { Mark.smooth } else { Mark.sharp }
      replacements: List<List<Mark>> = [[], [other], [mark, mark]]
      for replacement in replacements {
        var marks = copy tile.marks
        marks[edge] = own[..index] + replacement + own[index + 1..]
        expect load_message(tile, tile.edges, marks).contains("marks")
      }
    }
  }
}

test "whichever point of a saved tile is lost or moved, the message speaks of edges" {
  tile = curvy(each(Scheme.all), 1)
  for edge, path in tile.edges {
    for index, point in path {
      replacements: List<List<Point>> = [[], [Point { ..point, x: point.x + 1 }]]
      for replacement in replacements {
        var edges = copy tile.edges
        edges[edge] = path[..index] + replacement + path[index + 1..]
        message = load_message(tile, edges, tile.marks)
        expect ["edges", "join up", "partners"].all(words => message.contains(words))
      }
    }
  }
}

test "someone who gave no limit on tiles is told the limit, and not its name" {
  window = window_at(0.0, 0.0, 1e9, 1e9)
  var message = ""
  _ = Tile(:square_slide).placements(window) catch refusal { message = "{refusal}" }
  expect message.contains("1,000,000") and not message.contains("max_tiles")
}

// An artist may see these, and doesn't know the names in the code.
test "every message is in plain words" (
  edit_fault: Refusal,
  window: WindowError,
  colors: ColorError,
) {
  for message in ["{edit_fault}", "{window}", "{colors}"] { expect not message.contains("_") }
}

test "a message about a limit ends with that limit" (drawn: Int) {
  limit = each(drawn, Int.min_value(), Int.max_value())
  for message in ["{Refusal.too_many_points(limit)}", "{WindowError.too_many_tiles(limit)}"] {
    expect message.replace(",", "").ends_with("the limit of {limit}")
  }
}
