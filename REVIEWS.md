# Reviews

## 2027-01-08, of bd39917

### Bugs
**1. A program that makes a tile can't be released.**
- **Input.** Run `stet new app tool`, and in that folder `stet add DIR art/interlock`, as README.md says. Empty src/ and remove test/. Put README.md's example in src/main.stet, or just this, and run `stet release`.

  ```stet
  import art/interlock { Tile }

  fn main() { Console.print("{Tile(:square_slide).outline().size}") }
  ```
- **The right answer** is a release in out/. SPEC.md asks for "a package that other programs import", and `stet release` is how such a program ships. This one has no claims of its own.
- **What it did.** It built no release, and said:

      deps/art.interlock/core/curves.stet:107: not proved: no proof was found. The search reached its limit where the function ends at line 122.
        It couldn't prove `result[0] == @from`.
      deps/art.interlock/core/strip_rules.stet:237: not proved: no proof was found. The search reached its limit at the end of the function.
        It couldn't prove `height >= 0` when `lies_under(line, segment)`.
      release: FAILED: 2 claims aren't proved

  The caller's `stet prove` fails in the same way, with or without `--thorough`. So it did with an empty cache, and with the package's proofs/found/ copied into the caller. The version before colors could be chosen (b9810c9) fails too. The claims aren't false: the caller's `stet prove deps` proves all 182, though its release still fails afterward. `stet build` works, and a caller that only uses `Zigzag` releases.

I found no wrong answer, panic or long wait in the package's calls.

### For the owner to decide
- **Should `Color` have grown for programs that give no number?** The ticket says that they work unchanged, and they do build and print as before. But take one with `must only panic explicitly`, whose `fn draw(placement: Placement)` looks up `placement.color` in a palette of three. That index was proved at b9810c9 and now isn't, which will still stop its release once bug 1 is mended. And `Color.of(4)` was none, and is now a color.
- **Is it all right that a long, diagonal tile gets so many placements?** README.md names this gap, and an earlier ticket settled on bounding boxes, so this only gives its size. On `:hexagon_slide`, drag edge 0's first corner to (12040000, -12080000), and the window of no size at (50000, 50000) lists 5,202 copies. At (120040000, -120080000) it lists 502,002.
- **Should two messages be reworded?** `mark_bends(0, [:smooth])` on a new square has one mark too many, and is told that "the edges don't join up and match their partners as the scheme says". And too many tiles still says "which is max_tiles" to someone who never passed it.

### What I tried
All of it went through a program that imports the package, and isn't committed.
- About 200,000 random adds, drags, removals, marks and zigzags on all 28 schemes, mostly on coarse grids so as to get many ties, against a separate model. Edges, marks and pinned corners agreed, no accepted outline touched itself, and no refusal changed the tile.
- Curves stayed within 7.9 steps of README.md's formula at the sampled spots. Where I traced a refused curve finely, it crossed the outline or came within a step of it. The true curve of an accepted tile can cross the rest of it: I got a spike about a step through one. NOTES.md allows that, and the outline is sound.
- About 3,400 windows on those tiles, in every number of colors, out to 4e15 and so beyond what's proved. Each sampled spot was in just one copy, copies that share a segment differed in color, and `max_tiles` was exact. Picking, `matrix` and `inverse` agreed with the model.
- The largest and smallest Ints as points and ids, NaN and infinities in windows, pointers and zigzags, huge `repeats` and `rounds`, and windows that are one long line. Scribbles and repeated points of nearly a million were refused within a second, and a comb of 160,000 points was accepted in 2.3 s.
- Saving and loading through JSON on all 28 schemes, README.md's example, and the demo, whose birds are in three colors, 21 of each.

## 2027-01-08, a second review, of a0c912f

### Bugs
I found no new bug in the code, and one wrong number in its description.

**1. README.md and NOTES.md say that 14 schemes refuse 2 colors, and 15 do.**
- **Input.** Call `Tile(scheme).placements_in_colors(window, 2)` for each of `Scheme.all`.
- **What it did.** It failed with `:too_few_colors` on 15: all seven hexagons, all five pentagons, `:diamond_third_turn`, `:triangle_third_turn` and `:kite_sixth_turn`.
- **The right answer** is 15, since each of those has a corner where three tiles meet. The 14 is under "Colors" in README.md, and in the open question that NOTES.md puts to the owner.

The first review's bug is still there, and stops a web page too. A page from `stet new DIR web` that edits a tile builds and passes its test, but its `stet release` fails on the same two claims. The package's own `stet release` passes, so it gives no warning of that.

### For the owner to decide
- **Should a picture of a fair size show the whole palette?** The ticket's rule about n by n repeats holds, but its artist "wants to see all of it in the picture". In the demo's window (0, 0, 900000, 600000) with 6 colors, `:pentagon_quarter_turn` has them on 9, 14, 18, 13, 9 and 0 copies, and `:hexagon_double_flip` on 6, 17, 22, 16, 5 and 0. A border fares worse. On `:square_slide_half_turn`, the window (10000, 10000, 12000000, 120000) has 202 copies in just three of the 6 colors, where `:square_slide` has all six.
- **Should a bad count be refused, as a bad number of colors is?** A zigzag with `repeats` of 0 or `rounds` of -1, as an editor's slider or box might give, panics in the caller. So does `Int.max_value()` as `max_points` or `max_tiles`, to mean no limit. The parameters' types rule those out, so it's no bug, but README.md doesn't give their ranges, and 0 rounds is accepted.

### What I tried
I looked where the first review didn't. None of the callers is committed.
- **Other targets.** The same 44,800 random edits on all 28 schemes, with curves, picking and windows out to 4.4e15, printed the same bytes natively, as JavaScript and as Wasm. A drag on a curved outline of 836 points took about 1 ms in JavaScript. The comb of 160,000 points took 16 s there, 3 s in Wasm and 1.2 s natively. In a small page, waves, a refused drag and undo all worked.
- **Old programs.** A caller with no curves and no number of colors made 50,400 edits and 840 windows. It got the same refusals, picks, outlines and placements today, before colors (b9810c9) and before curves (e63a22a). Its times differed by no more than this machine's noise, which was large.
- **Loading.** I gave `from_edges` 84,000 sets of edges that no edit made. About half were cut short, doubled, reversed, shifted, turned, wrongly marked or given another scheme. A separate model agreed on which are accepted, and on each refusal's kind.
- **Fitting, segment by segment.** For 2,236 of those tiles, on all 28 schemes and in 3 to 6 colors, no two copies crossed. Each segment that starts in the window had just one copy against it, in another color.
- **Deep zigzags.** I ran the three ready-made rules on each scheme, sharp and smooth, for every number of rounds up to a million points. `max_points` was exact in the 562 cases that I tried. No starting edge takes six rounds of lightning, and most edges that I looked at take only three or four. That's right: in all 948 cases, it was refused just when the unrounded shape crosses itself.
- **The outline check.** A sound tile of 999,986 points, in nearly flat teeth that all overlap, took 10 s, as README.md says.
- **The demo.** Both pictures are well-formed XML, and each copy in them names a shape that's there.
