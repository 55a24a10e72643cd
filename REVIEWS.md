# Reviews

## 2027-01-08, of bd39917

### Bugs
**1. A program that makes a tile can't be released.**
- **Input.** Run `stet new app tool`, and in that folder `stet add DIR art/interlock`, as README.md says. Empty src/ and remove test/. Put README.md's example in src/main.stet, or just this, and run `stet release`.

  ```stet
  import art/interlock { Tile }

  fn main() { Console.print("{Tile(:square_slide).outline().size}") }
  ```
- **The right answer** is a release in out/. SPEC.md asks for "a package that other programs import", and `stet release` is how such a program ships. This one has no claims of its own.
- **What it did.** It built no release, and said:

      deps/art.interlock/core/curves.stet:107: not proved: no proof was found. The search reached its limit where the function ends at line 122.
        It couldn't prove `result[0] == @from`.
      deps/art.interlock/core/strip_rules.stet:237: not proved: no proof was found. The search reached its limit at the end of the function.
        It couldn't prove `height >= 0` when `lies_under(line, segment)`.
      release: FAILED: 2 claims aren't proved

  The caller's `stet prove` fails in the same way, with or without `--thorough`. So it did with an empty cache, and with the package's proofs/found/ copied into the caller. The version before colors could be chosen (b9810c9) fails too. The claims aren't false: the caller's `stet prove deps` proves all 182, though its release still fails afterward. `stet build` works, and a caller that only uses `Zigzag` releases.

I found no wrong answer, panic or long wait in the package's calls.

### For the owner to decide
- **Should `Color` have grown for programs that give no number?** The ticket says that they work unchanged, and they do build and print as before. But take one with `must only panic explicitly`, whose `fn draw(placement: Placement)` looks up `placement.color` in a palette of three. That index was proved at b9810c9 and now isn't, which will still stop its release once bug 1 is mended. And `Color.of(4)` was none, and is now a color.
- **Is it all right that a long, diagonal tile gets so many placements?** README.md names this gap, and an earlier ticket settled on bounding boxes, so this only gives its size. On `:hexagon_slide`, drag edge 0's first corner to (12040000, -12080000), and the window of no size at (50000, 50000) lists 5,202 copies. At (120040000, -120080000) it lists 502,002.
- **Should two messages be reworded?** `mark_bends(0, [:smooth])` on a new square has one mark too many, and is told that "the edges don't join up and match their partners as the scheme says". And too many tiles still says "which is max_tiles" to someone who never passed it.

### What I tried
All of it went through a program that imports the package, and isn't committed.
- About 200,000 random adds, drags, removals, marks and zigzags on all 28 schemes, mostly on coarse grids so as to get many ties, against a separate model. Edges, marks and pinned corners agreed, no accepted outline touched itself, and no refusal changed the tile.
- Curves stayed within 7.9 steps of README.md's formula at the sampled spots. Where I traced a refused curve finely, it crossed the outline or came within a step of it. The true curve of an accepted tile can cross the rest of it: I got a spike about a step through one. NOTES.md allows that, and the outline is sound.
- About 3,400 windows on those tiles, in every number of colors, out to 4e15 and so beyond what's proved. Each sampled spot was in just one copy, copies that share a segment differed in color, and `max_tiles` was exact. Picking, `matrix` and `inverse` agreed with the model.
- The largest and smallest Ints as points and ids, NaN and infinities in windows, pointers and zigzags, huge `repeats` and `rounds`, and windows that are one long line. Scribbles and repeated points of nearly a million were refused within a second, and a comb of 160,000 points was accepted in 2.3 s.
- Saving and loading through JSON on all 28 schemes, README.md's example, and the demo, whose birds are in three colors, 21 of each.
