# Notes

## Open questions about the spec
- **Does rule 14 cover a program that asks for more than the package proves?** We take it that it doesn't. `must not panic` and `must terminate` ask for proofs about the package's own code, which it doesn't have. And under `must only panic explicitly`, only the lookups of colors that README.md lists are promised to be proved. Others, such as `tile.edges[0]`, need the caller's own `else panic`.

## Rules that must always hold
1. Partner edges are exact copies of each other, in lattice coordinates: their placed points, their marks and every point of their curves.
2. The outline is closed, and never touches or crosses itself.
3. A refused edit leaves the tile as it was, and an edit that's accepted does what was asked.
4. The copies fit together, with no gap and no overlap.
5. No copy that shows in a window is missing from its placements.
6. Tiles that share an edge never get the same color, however many colors there are.
7. A tile's outline depends only on its scheme, placed points and marks.
8. The outline passes through every placed point, and it and the true curve are everywhere within 10 steps of each other.
9. Corners are sharp, and a tile with any smooth bend has a million outline points at most.
10. With n colors, every color is below n. They repeat after n of the pattern's repeats along either axis, and in any block of n by n repeats, each is on equally many copies.
11. A copy's color depends only on the scheme, the number of colors and its address. So it's the same in every window, and through every edit.
12. The number of colors changes nothing but the colors.
13. A count or a limit that makes no sense gets a refusal, and never stops the caller or changes its tile.
14. The package never stops the release of a program that's sound itself.

## Other rules
- Schemes with mirror lines are left out, since an edge on a mirror can't be reshaped.
- A drag is judged by where it ends, so a point may jump over another part of the outline.
- Dragging a corner takes its linked corners along, and leaves the bends where they are.
- The size of a scheme's repeat is fixed, so no edit changes a tile's area.
- Two placed points at the same place count as touching. So a zigzag that's finer than the lattice is refused with `:touches_itself`.
- At a hairpin, a curve keeps to its edge's direction, so it overshoots and turns back.
- A curve's points are rounded to the lattice on the lower-numbered of two partners, and then copied to the other. If two in a row round to one place, only one is kept.
- A curve that comes within 20 steps of another part of the outline may be accepted or refused, since it's the outline that's judged.
- Marking a corner is refused even if the mark is sharp.
- A list of marks with more or fewer than one for each bend is refused with `:does_not_fit`. That has one message, which speaks of both marks and edges.
- If an edit has several faults, a placed point that's out of range is reported before a curve with too many points, that before a curve that's out of range, and touching last.
- A zigzag's points are rounded to the lattice on the edge that was named, and then copied to its partner. Only the last round's outline is checked.
- In a smooth zigzag, the joints between repeats are new bends, and so are smooth too.
- If a zigzag would leave any smooth bend, the lower of `max_points` and a million applies, and the refusal names that one.
- A zigzag with no rounds, or whose rule has no bends, changes nothing, however many `repeats` it has. It's still refused if the outline is already over `max_points`.
- Tiles that meet only at a corner may have the same color.
- A copy has the same address in every window, and through every edit.
- The number of colors may be from 2 to 6. A bad window is reported before a bad number, and too many tiles after it.
- With no number, or with the scheme's fewest, the colors are the ones that the scheme has always had.
- A window includes its border, and may have no width or height.
