# Notes

## Rules that must always hold
1. Partner edges are exact copies of each other, in lattice coordinates: their placed points, their marks and every point of their curves.
2. The outline is closed, and never touches or crosses itself.
3. The outline depends only on the tile's scheme, placed points and marks. It passes through every placed point, and it and the true curve are everywhere within 10 steps of each other.
4. Corners are sharp, and a tile with any smooth bend has a million outline points at most.
5. An accepted edit does what was asked, and a refused one leaves the tile as it was.
6. A count or a limit that makes no sense gets a refusal, and never stops the caller.
7. The copies fit together with no gap and no overlap, and none that shows in a window is missing from its placements.
8. Tiles that share an edge never get the same color, however many colors there are.
9. With n colors, every color is below n. They repeat after n of the pattern's repeats along either axis, and in any block of n by n repeats, each is on equally many copies.
10. A copy keeps its address in every window and through every edit. Its color depends only on that address, the scheme and the number of colors, and that number changes nothing but the colors.
11. The package never stops the release of a program that's sound itself, and that asks for no more than README.md says is proved.

## Other rules
- Schemes with mirror lines are left out, since an edge on a mirror can't be reshaped.
- A drag is judged by where it ends, so a point may jump over another part of the outline. Likewise, only the last round of a zigzag is judged.
- Two placed points at the same place count as touching. So a zigzag that's finer than the lattice is refused with `:touches_itself`.
- At a hairpin, a curve keeps to its edge's direction, so it overshoots and turns back.
- New points are rounded to the lattice on one edge, and then copied to its partner. For a zigzag that's the edge that was named, and for a curve it's the lower-numbered of the two.
- A curve that comes within 20 steps of another part of the outline may be accepted or refused, since it's the outline that's judged.
- Marking a corner is refused even if the mark is sharp.
- A list of marks with more or fewer than one for each bend is refused with `:does_not_fit`. That has one message, which speaks of both marks and edges.
- An edit with several faults is refused for the first of these: a missing edge, a missing point, a corner or marks that don't fit, a placed point out of range, a curve with too many points, a curve out of range, and touching.
- In a smooth zigzag, the joints between repeats are new bends, and so are smooth too.
- A zigzag with no rounds, or whose rule has no bends, changes nothing, however many `repeats` it has. It's still refused if the outline is already over `max_points`.
- Tiles that meet only at a corner may have the same color.
- A window includes its border, and may have no width or height.
- A pointer's radius includes its border too, so a radius of 0 finds what's exactly there, and a negative one finds nothing.
