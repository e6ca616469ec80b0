# Notes

## Open questions about the spec
- **What does "as evenly spaced as any" measure?** We take the smallest sum of squared gaps between
  sparks, which is the smallest standard deviation of the gaps. On an odd crank, that order needn't
  also be the one whose longest gap is shortest.
- **Does the shake include counterweights, or the rods' own weight?** The spec names only the
  pistons, so the arrow shows the pistons alone.
- **Do the valves overlap, and is the spark advanced?** No. The spec puts the spark at the top of
  the stroke, so this is the textbook cycle, in which each valve is open for exactly its own stroke.

## Rules that must always hold
1. Every cylinder fires exactly once in two turns of the crank.
2. A cylinder fires at the top of its squeezing stroke, with both valves closed.
3. No other firing order that the crank allows is more evenly spaced than the chosen one.
4. A rod never changes length, and stays joined to its crank pin and its piston.
5. The shake is the sum of the forces of the moving pistons, so a balanced engine shows none.
6. An engine that couldn't turn, or a description with a mistake in it, is refused and not drawn.
