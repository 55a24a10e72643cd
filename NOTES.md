# Notes

## Open questions about the spec
- **Which way is "into the piece"** at a hairpin, where the line through a smooth bend's neighbors heads away from the piece's other end? We keep to the edge's direction of travel, so the curve overshoots and turns back. Turning the handle round would put a spike at a smooth bend.
- **May the refusals' messages be reworded?** Programs with no smooth bends have to get the same answers, so we left them. Marking a corner therefore prints "a corner can't be removed…", and the limit on a curved outline is printed as "max_points".

## Rules that must always hold
1. Partner edges are exact copies of each other, in lattice coordinates: their placed points, their marks and every point of their curves.
2. The outline is closed, and never touches or crosses itself.
3. A refused edit leaves the tile as it was, and an edit that's accepted does what was asked.
4. The copies fit together, with no gap and no overlap.
5. No copy that shows in a window is missing from its placements.
6. Tiles that share an edge never get the same color, and the colors repeat.
7. A tile's outline depends only on its scheme, placed points and marks.
8. The outline passes through every placed point, and it and the true curve are everywhere within 10 steps of each other.
9. Corners are sharp, and a tile with any smooth bend has a million outline points at most.

## Other rules
- Schemes with mirror lines are left out, since an edge on a mirror can't be reshaped.
- A drag is judged by where it ends, so a point may jump over another part of the outline.
- Dragging a corner takes its linked corners along, and leaves the bends where they are.
- The size of a scheme's repeat is fixed, so no edit changes a tile's area.
- Two placed points at the same place count as touching. So a zigzag that's finer than the lattice is refused with `:touches_itself`.
- A curve's points are rounded to the lattice on the lower-numbered of two partners, and then copied to the other. If two in a row round to one place, only one is kept.
- A curve that comes within 20 steps of another part of the outline may be accepted or refused, since it's the outline that's judged.
- Marking a corner is refused even if the mark is sharp.
- A list of marks with more or fewer than one for each bend is refused with `:does_not_fit`.
- If an edit has several faults, a placed point that's out of range is reported before a curve with too many points, that before a curve that's out of range, and touching last.
- A zigzag's points are rounded to the lattice on the edge that was named, and then copied to its partner. Only the last round's outline is checked.
- In a smooth zigzag, the joints between repeats are new bends, and so are smooth too.
- If a zigzag would leave any smooth bend, the lower of `max_points` and a million applies, and the refusal names that one.
- A zigzag with no rounds, or whose rule has no bends, changes nothing, whatever its `repeats`.
- Tiles that meet only at a corner may have the same color.
- A copy has the same address and color in every window, and through every edit.
- A window includes its border, and may have no width or height.
