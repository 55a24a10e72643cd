# interlock
This is a Stet package for drawing interlocking shapes that repeat, like Escher's birds and lizards. You reshape one tile, and the package carries each edit to the edge that has to match it. So the tile's copies always fit together by sliding, turning or flipping. It tells you where to draw those copies, and gives them up to six colors that keep neighbors different.

## Making a pattern
Add the package to your program with `stet add DIR art/interlock`, where DIR is this folder. A pattern then takes three steps.
1. Make a tile from a *scheme*, which says how its edges pair up as *partners*. There are 28, listed under "Schemes".
2. Reshape the tile. An edit that would make its outline touch or cross itself is refused, and changes nothing.
3. Ask for the *placements* that cover a rectangular *window*. Each gives the place and the color of one copy.

```stet
import art/interlock { Point, PointId, Tile, Window, Zigzag }

fn main() {
  // This is a square, 120,000 steps on a side. Edge 0 is its bottom, and slides onto its top.
  var tile = Tile(:square_slide)
  bump = PointId { edge: 0, index: 1 }
  tile.add_point(bump, Point { x: 40_000, y: -30_000 })
  tile.mark_bend(bump, :smooth)
  tile.zigzag(1, Zigzag.snowflake(), rounds: 2)

  // This drag would cross the right side, so it's refused and changes nothing.
  tile.move_point(bump, Point { x: 200_000, y: 60_000 }) catch refusal {
    Console.print("refused: {refusal}")
  }

  // Draw this shape once for each placement, with its matrix and its color.
  shape = tile.outline().map(point => tile.grid().position(point))
  Console.print("{shape.size} points")
  window = Window { x: 0.0, y: 0.0, width: 3e5, height: 2e5 }
  for placement in tile.placements_in_colors(window, 4) {
    Console.print("color {placement.color} at {tile.grid().matrix(placement.transform)}")
  }
}
```

The program prints the refusal, the size of the outline and a line for each of twelve copies. A matrix's six numbers are in the order that SVG and a canvas take them.

```text
refused: the outline would touch or cross itself
186 points
color 2 at [1, 0, 0, 1, -120000, -120000]
color 3 at [1, 0, 0, 1, 0, -120000]
color 0 at [1, 0, 0, 1, 120000, -120000]
color 1 at [1, 0, 0, 1, 240000, -120000]
color 3 at [1, 0, 0, 1, -120000, 0]
color 0 at [1, 0, 0, 1, 0, 0]
color 1 at [1, 0, 0, 1, 120000, 0]
color 2 at [1, 0, 0, 1, 240000, 0]
color 0 at [1, 0, 0, 1, -120000, 120000]
color 1 at [1, 0, 0, 1, 0, 120000]
color 2 at [1, 0, 0, 1, 120000, 120000]
color 3 at [1, 0, 0, 1, 240000, 120000]
```

For a larger example, demo/main.stet draws SVG pictures of a flock of birds in three colors, and of every scheme:

    stet build demo/main.stet -o tmp/demo
    tmp/demo > tmp/birds.svg
    tmp/demo gallery > tmp/gallery.svg

## Coordinates
A tile is drawn on a *lattice*, which is a grid of points that are one *step* apart. A `Point` is a place on the lattice, in whole numbers of steps, and that's why copies are exact. A new tile is about 120,000 steps across. Some schemes have a square lattice, and others have a triangular one, whose axes are 60 degrees apart.

A `Position` and a `Window` are in the ordinary plane, where the axes are at right angles, y points up and one unit is one step. `tile.grid()` converts between the two. Its `position` finds a point in the plane, `snap` rounds a position to the lattice, and `matrix` gives a transform as it acts in the plane.

## Tiles
`tile.edges` run counterclockwise. Each lists its points from one corner to the next, and the points between those are its *bends*. Corners and bends are the *placed points*, and a *piece* runs from one to the next. A side that turns about its own middle is two edges, with a corner between them that can't move.

A `PointId` names `tile.edges[edge][index]`. That point's `Mark` is `tile.marks[edge][index]`, which is `:sharp` if the outline turns there, or `:smooth` if it curves through. Corners are always sharp.

| Call | What it does |
|-|-|
| `Tile(scheme)` | Makes the scheme's starting shape. |
| `add_point(id, point)` | Adds a bend, which `id` then names. It's smooth if the piece that it splits was curved. |
| `move_point(id, to)` | Drags a bend, which keeps its mark, or a corner. A corner that the pattern turns about can't move, as `is_pinned(id)` says. |
| `remove_point(id)` | Removes a bend. |
| `mark_bend(id, mark)`, `mark_bends(edge, marks)` | Mark one bend, or all of an edge's in one edit, with a mark for each bend. |
| `set_bends(edge, points, marks)` | Redraws a whole edge, with a mark for each bend. Without `marks`, all are sharp. |
| `zigzag(edge, rule, repeats, rounds)` | Replaces the straight line between each two placed points with `repeats` copies of a rule, and applies it again to the result in each further round. Use `Zigzag.lightning()`, `snowflake()` or `battlement()`, or list your own `Offset`s. The new bends are sharp, or with `mark: :smooth` they draw waves. |
| `outline()`, `links()` | Return every point in order, with the curves' points, and each edge's partner with the transform that lays it there. |
| `point_near(position, radius)`, `segment_near(position, radius)` | Find the placed point, or the piece of the outline, that's under a pointer. To edit through any copy, undo its `transform` with `inverse()` first. |
| `Tile.from_edges(scheme, edges, marks)` | Makes a saved tile again from those three fields. Without `marks`, every bend is sharp. For undo, just keep a copy of the tile. |

An edit that can't be made fails with a `Refusal`. `:touches_itself` holds two segments that would touch, for an editor to highlight.

### Curves
A piece with two sharp ends is straight, and any other is a cubic Bézier curve in the plane. At a smooth end, its handle is parallel to the line through that bend's two neighbors, and a third as long as the distance between the piece's ends. At a sharp end, it's halfway to the other end's handle. `outline()` follows a curve by straight lines between lattice points, to within 10 steps. Refusals, placements and `segment_near` all go by that outline.

## Copies and colors
`tile.placements(window)` returns each copy whose bounding box meets the window, with its `transform`, `color` and `address`. A pattern is made of one small group of copies, called a *repeat*, which is laid out in columns and rows. An address gives a repeat's `column` and `row`, and its `aspect` says which of that repeat's copies it is.

Colors are numbered from 0. `placements` uses the fewest that keep neighbors different, and `tile.color_count()` says how many that is. It's 3 on the 15 schemes where an odd number of tiles meet at a corner: the seven hexagons, the five pentagons, the diamond and the triangle with thirds of a turn, and the kite with sixths. On the others it's 2.

`tile.placements_in_colors(window, n)` returns the same copies, in the same order, with colors from 0 to n - 1. Each color is on equally many copies in any block of n by n repeats. But a small picture, or a narrow border however long, may miss some of the palette.

## Limits
### Ranges
| Value | What's allowed | Refusal |
|-|-|-|
| A tile's coordinates | They may reach 1,000,000,000 either way, which is some 8,000 tiles. | `:out_of_range` |
| A zigzag's counts | `repeats` has to be 1 or more, and `rounds` 0 or more, even if the zigzag would change nothing. | `:bad_zigzag_count` |
| A window | Its size can't be negative, and its sides have to be within 2^52 of the origin. | `:bad_window` |
| A number of colors | It has to be from 2 to 6. | `:bad_color_count` |
| A number of colors | It can't be below `color_count()`. | `:too_few_colors` |

### Points and copies
- `zigzag` fails with `:too_many_points` if the outline would have more than `max_points`.
- Both calls for placements fail with `:too_many_tiles` if the window needs more than `max_tiles`.
- Each of those limits is a million unless you pass another, which may be any whole number. One that's 0 or negative refuses everything. `Int.max_value()` lifts the limit, and it's then up to you not to ask for more than memory holds.
- A tile with any smooth bend has a million outline points at most, however it's made. `max_points` can lower that, but can't raise it.

Either refusal holds the limit that applied. A zigzag with several faults is refused for a missing edge first, then for a bad count, and then for too many points. Placements are refused for a bad window first, then for the number of colors, and then for too many tiles.

### Speed
An edit of a million-point outline takes about 0.2 s, with or without curves. A million placements take about 0.02 s, or 0.03 s in more than the fewest colors.

Two kinds of shape cost more:
- Long segments that are packed side by side, as in a spiral or a slanting comb, are slow to check. They take about 0.2 s for 40,000 points, and 10 s for a million.
- A tile that's stretched along a diagonal has a large bounding box, so its placements include many copies that are out of sight. One that's 100 tiles long gets 5,000 to 10,000 for the smallest window, and at 1,000 long it may need a larger `max_tiles`.

## Releasing your program
`stet release` needs no further step. If a claim of yours relies on the package's, your first release proves those again, which takes up to a minute.

Under `must only panic explicitly`, it's proved that the colors from `placements` fit a palette of three, and those from `placements_in_colors` a palette of n. A `Placement` on its own may have any color up to 5, so a function that takes one has to say if it needs fewer. Other lookups, such as `tile.edges[0]`, need your own `else panic`. The package doesn't meet `must not panic` or `must terminate`.

## Schemes
`Scheme.all` has Heesch's 28 types, and `scheme.symbol` is his name for one. Each name below begins with a shape, as in `:hexagon_third_turn`.

| Copies move by | Name | Shapes |
|-|-|-|
| Slides | `_slide` | square, hexagon |
| Half turns | `_half_turn` | triangle, diamond |
| Slides and half turns | `_slide_half_turn` | square, pentagon, hexagon |
| Thirds of a turn | `_third_turn` | triangle, diamond, hexagon |
| Quarter turns | `_quarter_turn` | triangle, square, pentagon |
| Sixths of a turn | `_sixth_turn` | triangle, kite, pentagon |
| Flips | `_flip` | diamond |
| Slides and flips | `_slide_flip` | square |
| Slides and flips | `_flip_adjacent`, `_flip_across` | hexagon |
| Flips and half turns | `_flip_half_turn` | triangle, diamond, square, pentagon, hexagon |
| Flips in two directions | `_double_flip` | square, pentagon, hexagon |

## What's proved
Some of these rules rest on checks of each scheme, which are made when the package is built: that copies lie against each other, that neighbors differ in color, and that colors are used equally. Three gaps apply to all the rules:
- They're about calls that don't panic. That nothing overflows within the limits is only tested, but an overflow would panic, and not give a wrong answer.
- They're about points on the lattice. That links are rigid moves, and that `position` and `matrix` put things in the right place in the plane, is only tested.
- They're about `outline()`, and not the true curves that it follows, unless they say so.

**Tiles**
- Each edge's partner is its exact copy, point for point, with its marks and its curves. For a dragged corner or a loaded tile, that's checked on every call.
- The outline is closed, stays in range, and never touches or crosses itself. That's checked on every edit, and the check is proved to miss nothing.
- That check raises no false alarm. The two segments that it names really do touch, somewhere other than at their joint.
- The outline depends only on the scheme, placed points and marks, and passes through every placed point. With no smooth bend it has no other points, and with any it has a million at most. Corners are sharp.
- The outline is within 10 steps of the true curves. Only part of that is proved: once a piece's handles are on the lattice, the lines that are made for it are within 9 steps of its curve. Finding the handles, and joining the pieces into the outline, is only tested.
- All tiles of a scheme have the same area, and run the same way round, however they were edited or loaded.
- `from_edges` keeps the scheme, edges and marks that it's given, and never refuses those of an existing tile. Without marks, it makes every bend sharp.

**Edits**
- A refused edit leaves the tile as it was, and no edit changes the scheme.
- An accepted `add_point`, `remove_point`, `set_bends`, `mark_bend`, `mark_bends` or drag of a bend gives the edge just the points and marks that were asked for. No other edge changes but its partner.
- An accepted drag of a corner puts it where it was asked to go. Only the corners that are linked to it may follow, and every bend and mark stays.
- An accepted `zigzag` draws the rule's bends in order, for each repeat and round, and changes no other edge but its partner. Snapping to the lattice moves each bend by about half a step at most, across and up. Old points keep their marks, and new ones get the mark that was asked for. If the tile then has curves, its outline is within `max_points`.
- `zigzag` refuses a missing edge first, then fewer than 1 repeat or 0 rounds, and then a `max_points` that's 0 or negative, with that number. It calls no other count bad.
- A sound edit isn't refused. That's proved just for `set_bends`, when the tile would have no smooth bend. Given an edge that exists, and a mark for each bend or none at all, it's refused only if the outline would be out of range or touch itself. For other edits, and for curves, it's only tested.

**Copies**
- Anywhere in the plane, each edge of a copy has another copy against it, point for point, from the other side.
- When `placements` succeeds, it lists no address twice, and leaves out no copy whose bounding box meets the window. For coordinates beyond 2^48, that rounding loses no copy is only tested.
- No more than `max_tiles` copies are listed, and a refusal for too many has that number.
- A window is refused as `:bad_window` just when its size is negative, or a side isn't a number within 2^52.

**Colors.** Here n is the number that you ask for, or `color_count()` if you give none.
- A copy differs in color from the one that's against each of its edges.
- Every color is below n, and in any block of n by n repeats, each is on equally many copies.
- The colors are the same again after n of the pattern's repeats, along either axis.
- For one scheme and one n, a copy has the same color in every window, however the tile was edited.
- `placements_in_colors` refuses a bad window first, then a number that isn't from 2 to 6, and then one below `color_count()`. Otherwise it succeeds just when `placements` does, with the same copies in the same order. Given `color_count()`, it has the same colors too.

## What's only tested
- Copies cover the plane with no gap or overlap. That should follow from the sound outline, the matched edges and the fixed area, but that last step isn't proved. It's tested on all 28 schemes, by area and at sampled spots: after small edits, with and without curves, after any corners that aren't pinned are dragged up to 25 tiles away, and on loaded edges that no edit made.
- The whole outline is within 10 steps of the true curve, has the placed points in order, and has no extra points on a straight piece. That's compared with a separate formula, on all 28 schemes, and on single edges from a few steps across to the whole range.
- Two placed points at one place are refused when the tile has curves.
- An edge has only one copy against it, so any two copies that share a segment differ in color.
- Each scheme starts as the shape that it's named for, and its links are rigid moves that match its Heesch symbol. Its `color_count()` is as few as will do, so 2 colors are only refused where they can't work.
- Finished pictures keep their colors. The tests record the colors that `placements` gives on each scheme, and some examples in four to six colors.
- Sound edits aren't refused, and only the corners that the pattern turns about are pinned. Adding, dragging and removing are compared with a model, on tiles with no curves. With curves, there are only single examples, such as a tile at the limit of a million points.
- `max_points` and `max_tiles` are exact, so nothing that's within them is refused for its size. Each placement's bounding box comes within a step or two of its window.
- No count or limit causes a panic, short of asking for more than memory holds. That's tried on generated numbers and on the extremes.
- Programs that add the package can be released. The scripts in test/ release commands and a web page with no earlier proofs, and one of those uses every call. slow/release_every_claim.sh relies on the calls' claims too, so run it from this folder after you change a proof.
- Each refusal has a message in plain words, and one about a limit gives that limit.
- The ready-made zigzags have the shapes that they're named for, picking finds what's closest, and `position`, `matrix` and `inverse` give the right places. Zigzags and the picking of straight pieces are compared with separate formulas, on all 28 schemes, and each curved piece is picked at its ends and middle.
