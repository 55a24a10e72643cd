# Notes

## Open questions about the spec
- **Which schemes?** The spec names none. We offer Heesch's 28, which are all the ways for one lopsided tile to fill the plane by sliding, turning and flipping. Schemes with mirror lines are left out, since an edge on a mirror can't be reshaped.
- **What's repeated in a "repeated zigzag rule"?** It could be repeated along an edge, like a saw, or on its own result, like a snowflake. We offer both.
- **May corners be dragged?** We say yes, except for a corner that the pattern turns about.
- **Which copies "cover a window"?** We list each one whose bounding box meets it. For a long, diagonal tile most of those are out of sight, and from about 1,000 tiles long the default `max_tiles` refuses every window. Listing only the copies that show would mend that, but would walk the outline for each copy near the window's border.

## Rules that must always hold
1. Partner edges are exact copies of each other, in lattice coordinates.
2. The outline is closed, and never touches or crosses itself.
3. A refused edit leaves the tile as it was, and an edit that's accepted does what was asked.
4. The copies fit together, with no gap and no overlap.
5. No copy that shows in a window is missing from its placements.
6. Tiles that share an edge never get the same color, and the colors repeat.

## Other rules
- A drag is judged by where it ends, so a point may jump over another part of the outline.
- Dragging a corner takes its linked corners along, and leaves the bends where they are.
- The size of a scheme's repeat is fixed, so no edit changes a tile's area.
- Two points in a row at the same place count as touching. So a zigzag that's finer than the lattice is refused with `:touches_itself`.
- A zigzag's points are rounded to the lattice on the edge that was named, and then copied to its partner. Only the last round's outline is checked.
- A zigzag with no rounds, or whose rule has no bends, changes nothing, whatever its `repeats`.
- Tiles that meet only at a corner may have the same color.
- A copy has the same address and color in every window, and through every edit.
- A window includes its border, and may have no width or height.
