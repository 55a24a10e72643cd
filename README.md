# interlock
A Stet package for interlocking shapes that repeat, like Escher's birds and lizards. Pick a tiling scheme and reshape one tile. Its partner edges follow, so its copies always fit together by sliding, turning or flipping. You get back the tile, the placements that cover a window, and up to six colors that keep neighbors different.

Add it to your program with `stet add DIR art/interlock`, where DIR is this folder.

```stet
import art/interlock { Point, PointId, Tile, Window, Zigzag }

fn main() {
  // This is a square, 120,000 steps on a side. Edge 0 is its bottom, and slides onto its top.
  var tile = Tile(:square_slide)
  bump = PointId { edge: 0, index: 1 }
  tile.add_point(bump, Point { x: 40_000, y: -30_000 })
  tile.mark_bend(bump, :smooth)
  tile.zigzag(1, Zigzag.snowflake(), rounds: 2)

  // This drag would cross the right side, so it's refused and changes nothing.
  tile.move_point(bump, Point { x: 200_000, y: 60_000 }) catch refusal {
    Console.print("refused: {refusal}")
  }

  // Draw this shape once for each placement, with its matrix and its color.
  shape = tile.outline().map(point => tile.grid().position(point))
  Console.print("{shape.size} points")
  window = Window { x: 0.0, y: 0.0, width: 3e5, height: 2e5 }
  for placement in tile.placements_in_colors(window, 4) {
    Console.print("color {placement.color} at {tile.grid().matrix(placement.transform)}")
  }
}
```

demo/main.stet draws SVG pictures of a flock of birds in three colors, and of every scheme:

    stet build demo/main.stet -o tmp/demo
    tmp/demo > tmp/birds.svg
    tmp/demo gallery > tmp/gallery.svg

## Tiles
`tile.edges` run counterclockwise, with y up. Each lists its points from one corner to the next, and the points between those are its *bends*. Corners and bends are the *placed points*, and a *piece* runs from one to the next. A `PointId` names `tile.edges[edge][index]`, whose `Mark` is `tile.marks[edge][index]`: `:sharp` or `:smooth`. Corners are always sharp. A side that turns about its own middle is two edges, with a pinned corner between them.

| Call | What it does |
|-|-|
| `Tile(scheme)` | Makes the scheme's starting shape. |
| `add_point(id, point)` | Adds a bend, which `id` then names. It's smooth if the piece that it splits was curved. |
| `move_point(id, to)` | Drags a bend, which keeps its mark, or a corner. A corner that the pattern turns about can't move, as `is_pinned(id)` says. |
| `remove_point(id)` | Removes a bend. |
| `mark_bend(id, mark)`, `mark_bends(edge, marks)` | Mark one bend, or all of an edge's in one edit, with a mark for each bend. |
| `set_bends(edge, points, marks)` | Redraws a whole edge, with a mark for each bend. Without `marks`, all are sharp. |
| `zigzag(edge, rule, repeats, rounds)` | Replaces the straight line between each two placed points with `repeats` copies of a rule, and applies it again to the result in each further round. Use `Zigzag.lightning()`, `snowflake()` or `battlement()`, or list your own `Offset`s. The new bends are sharp, or with `mark: :smooth` they draw waves. |
| `outline()`, `links()` | Return every point in order, with the curves' points, and each edge's partner with the transform that lays it there. |
| `placements(window)` | Returns each copy whose bounding box meets the window, with a transform and a color below `color_count()`, which is 2 or 3. |
| `placements_in_colors(window, n)` | Returns the same copies, in the same order, with colors from 0 to n - 1. |
| `point_near(position, radius)`, `segment_near(position, radius)` | Find the placed point, or the piece of the outline, that's under a pointer. To edit through any copy, undo its `transform` with `inverse()` first. |
| `Tile.from_edges(scheme, edges, marks)` | Makes a saved tile again from those three fields. Without `marks`, every bend is sharp. For undo, just keep a copy of the tile. |

An edit that can't be made fails with a `Refusal`. `:touches_itself` holds two segments that would touch, for an editor to highlight.

**Counts.** A zigzag's `repeats` has to be 1 or more, and its `rounds` 0 or more. Any other whole number fails with `:bad_zigzag_count`, even if the zigzag would have changed nothing. A missing edge is reported before that, and too many points after it.

**Curves.** A piece with two sharp ends is straight, and any other is a cubic Bézier curve in the plane. At a smooth end, its handle is parallel to the line through that bend's two neighbors, and a third as long as the distance between the piece's ends. At a sharp end, it's halfway to the other end's handle. `outline()` follows a curve by straight lines between lattice points, to within 10 steps. Refusals, placements and `segment_near` all go by that outline.

**Colors.** You can have from 2 to 6, and any other number fails with the `ColorError` `:bad_color_count`. `color_count()` is the fewest that keep a scheme's neighbors different. It's 3 on the 15 schemes where an odd number of tiles meet at a corner: the seven hexagons, the five pentagons, the diamond and the triangle with thirds of a turn, and the kite with sixths. There 2 fails with `:too_few_colors`. A bad window is reported before either, and too many tiles after. With n colors, each is on equally many copies in any block of n by n of the pattern's repeats, which a placement's `address` counts in columns and rows. But a small picture, or a narrow border however long, may miss some of the palette.

**Coordinates.** A `Point` is on the tile's lattice, in whole numbers, so copies are exact. Some schemes have a triangular lattice, whose axes are 60 degrees apart. Windows and `Position`s are in the ordinary plane, and `tile.grid()` converts with `position`, `snap` and `matrix`.

**Limits.** A tile's coordinates stay within 1,000,000,000 either way, which is some 8,000 tiles, and a window within 2^52. `zigzag` has a `max_points` and both calls for placements a `max_tiles`, each a million unless you pass another. Either may be any whole number. One that's 0 or negative refuses everything, and the refusal has the number that you passed. `Int.max_value()` lifts the limit, and it's then up to you not to ask for more than memory holds. A tile with any smooth bend has a million outline points at most, whatever `max_points` is. An edit of a million-point outline takes about 0.2 s, with or without curves, and a million placements 0.02 s, or 0.03 s in more than the fewest colors. Long segments packed side by side, as in a spiral or a slanting comb, are slower to check: about 0.2 s for 40,000 points, and 10 s for a million. A tile that's stretched along a diagonal has a large bounding box, so its placements include many copies that are out of sight. One that's 100 tiles long gets 10,000 for the smallest window, and at 1,000 long it needs a larger `max_tiles`.

**Releasing your program.** `stet release` needs no further step. If a claim of yours relies on the package's, your first release proves those again, which takes up to a minute. Under `must only panic explicitly`, it's proved that the colors from `placements` fit a palette of three, and those from `placements_in_colors` a palette of n. A `Placement` on its own may have any color up to 5, so a function that takes one has to say if it needs fewer. Other lookups, such as `tile.edges[0]`, need your own `else panic`. The package doesn't meet `must not panic`.

## Schemes
`Scheme.all` has Heesch's 28 types, and `scheme.symbol` is his name for one. Each name below begins with a shape, as in `:hexagon_third_turn`.

| Copies move by | Name | Shapes |
|-|-|-|
| Slides | `_slide` | square, hexagon |
| Half turns | `_half_turn` | triangle, diamond |
| Slides and half turns | `_slide_half_turn` | square, pentagon, hexagon |
| Thirds of a turn | `_third_turn` | triangle, diamond, hexagon |
| Quarter turns | `_quarter_turn` | triangle, square, pentagon |
| Sixths of a turn | `_sixth_turn` | triangle, kite, pentagon |
| Flips | `_flip` | diamond |
| Slides and flips | `_slide_flip` | square |
| Slides and flips | `_flip_adjacent`, `_flip_across` | hexagon |
| Flips and half turns | `_flip_half_turn` | triangle, diamond, square, pentagon, hexagon |
| Flips in two directions | `_double_flip` | square, pentagon, hexagon |

## What's proved
Some of these rules rest on checks of each scheme, which are made when the package is built: that copies lie against each other, that neighbors differ in color, and that colors are used equally. Three gaps apply to all the rules:
- They're about calls that don't panic. That nothing overflows within the limits is only tested, but an overflow would panic, and not give a wrong answer.
- They're about points on the lattice. That links are rigid moves, and that `position` and `matrix` put things in the right place in the plane, is only tested.
- They're about `outline()`, and not the true curves that it follows, unless they say so.

**Tiles**
- Each edge's partner is its exact copy, point for point, with its marks and its curves. For a dragged corner or a loaded tile, that's checked on every call.
- The outline is closed, stays in range, and never touches or crosses itself. That's checked on every edit, and the check is proved to miss nothing.
- That check raises no false alarm. The two segments that it names really do touch, somewhere other than at their joint.
- The outline depends only on the scheme, placed points and marks, and passes through every placed point. With no smooth bend it has no other points, and with any it has a million at most. Corners are sharp.
- The outline is within 10 steps of the true curves. Only part of that is proved: once a piece's handles are on the lattice, the lines that are made for it are within 9 steps of its curve. Finding the handles, and joining the pieces into the outline, is only tested.
- All tiles of a scheme have the same area, and run the same way round, however they were edited or loaded.
- `from_edges` keeps the scheme, edges and marks that it's given, and never refuses those of an existing tile. Without marks, it makes every bend sharp.

**Edits**
- A refused edit leaves the tile as it was, and no edit changes the scheme.
- An accepted `add_point`, `remove_point`, `set_bends`, `mark_bend`, `mark_bends` or drag of a bend gives the edge just the points and marks that were asked for. No other edge changes but its partner.
- An accepted drag of a corner puts it where it was asked to go. Only the corners that are linked to it may follow, and every bend and mark stays.
- An accepted `zigzag` draws the rule's bends in order, for each repeat and round, and changes no other edge but its partner. Snapping to the lattice moves each bend by about half a step at most, across and up. Old points keep their marks, and new ones get the mark that was asked for. If the tile then has curves, its outline is within `max_points`.
- `zigzag` refuses a missing edge first, then fewer than 1 repeat or 0 rounds, and then a `max_points` that's 0 or negative, with that number. It calls no other count bad.
- A sound edit isn't refused. That's proved just for `set_bends`, when the tile would have no smooth bend. Given an edge that exists, and a mark for each bend or none at all, it's refused only if the outline would be out of range or touch itself. For other edits, and for curves, it's only tested.

**Copies**
- Anywhere in the plane, each edge of a copy has another copy against it, point for point, from the other side.
- When `placements` succeeds, it lists no address twice, and leaves out no copy whose bounding box meets the window. For coordinates beyond 2^48, that rounding loses no copy is only tested.
- No more than `max_tiles` copies are listed, and a refusal for too many has that number.
- A window is refused as `:bad_window` just when its size is negative, or a side isn't a number within 2^52.

**Colors.** Here n is the number that you ask for, or `color_count()` if you give none.
- A copy differs in color from the one that's against each of its edges.
- Every color is below n, and in any block of n by n repeats, each is on equally many copies.
- The colors are the same again after n of the pattern's repeats, along either axis.
- For one scheme and one n, a copy has the same color in every window, however the tile was edited.
- `placements_in_colors` refuses a bad window first, then a number that isn't from 2 to 6, and then one below `color_count()`. Otherwise it succeeds just when `placements` does, with the same copies in the same order. Given `color_count()`, it has the same colors too.

## What's only tested
- Copies cover the plane with no gap or overlap. That should follow from the sound outline, the matched edges and the fixed area, but that last step isn't proved. It's tested on all 28 schemes, by area and at sampled spots: after small edits, with and without curves, after any corners that aren't pinned are dragged up to 25 tiles away, and on loaded edges that no edit made.
- The whole outline is within 10 steps of the true curve, has the placed points in order, and has no extra points on a straight piece. That's compared with a separate formula, on all 28 schemes, and on single edges from a few steps across to the whole range.
- Two placed points at one place are refused when the tile has curves.
- An edge has only one copy against it, so any two copies that share a segment differ in color.
- Each scheme starts as the shape that it's named for, and its links are rigid moves that match its Heesch symbol. Its `color_count()` is as few as will do, so 2 colors are only refused where they can't work. With that many, it has the colors that it had before there was a choice.
- Sound edits aren't refused, and only the corners that the pattern turns about are pinned. Adding, dragging and removing are compared with a model, on tiles with no curves. With curves, there are only single examples, such as a tile at the limit of a million points.
- `max_points` and `max_tiles` are exact, so nothing that's within them is refused for its size. Each placement's bounding box comes within a step or two of its window.
- No count or limit causes a panic, short of asking for more than memory holds. That's tried on generated numbers and on the extremes.
- Programs that add the package can be released. The scripts in test/ release commands and a web page with no earlier proofs, and one of those uses every call. slow/release_every_claim.sh relies on the calls' claims too, so run it from this folder after you change a proof.
- The wording of refusals.
- The ready-made zigzags' shapes, picking, `position`, `matrix` and `inverse`. Zigzags and the picking of straight pieces are compared with separate formulas, on all 28 schemes, and each curved piece is picked at its ends and middle.
