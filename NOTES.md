# Notes

## Open questions about the spec
- **Should a search's tolerance apply to indexes?** It does today, since a corner may be any number, even a rounded one. But with a tolerance of 1, as for positions in whole millimeters, (0, 1, 2) → (0, 2, 1) fits both windings. The alternative is to compare `:triangle_corners` exactly.
- **Does the package have to work in a program that says `must not panic`?** It doesn't today, and README.md gives the way around. Stet won't use this package's proofs to pass that line, so the loops would have to be rewritten to need none. A first try, which didn't get there, made single items a quarter slower.
- **Does a mirror always reverse triangles?** We say no. Each convention names the winding that it shows from outside, and corners are reversed exactly when the two differ. So glTF to Unity mirrors and reverses, but glTF to Unreal mirrors and doesn't reverse.
- **Which ways of storing rotations count?** Quaternions (w first or last, active or passive), matrices (either layout) and spin vectors. Euler angles and units of length need arithmetic, so they're left out.
- **Is a matrix's input converted too?** Yes. A matrix maps a convention's space to the same convention's space, as a node's transform does. A projection into clip space isn't such a matrix.
- **May a conversion use several cores by itself?** We say no. Large arrays would convert up to four times as fast on four cores, but a parallel loop counts as allocating, which would break rule 8 and any caller's `claim never allocates`. Callers can run their own parallel loop.

## Rules that must always hold
1. Converting there and back restores every bit.
2. What was to my right, above me or ahead of me still is after a conversion.
3. Converting a rotated point agrees, within rounding, with rotating the converted point by the converted rotation.
4. The outside of a triangle still faces out, and its corners are reversed only when that takes it.
5. A chain that's combined into one conversion gives the same bits as its steps do.
6. A search by examples returns every convention that fits them, once, and no other.
7. An array that's refused is left as it was.
8. Converting floats, bytes or corners never allocates.

## Other rules that a user would notice
- A spin is read with the hand of its own frame, so that a point's velocity is spin × point in every convention. A passive convention changes only quaternions.
- A quaternion's w is never negated, and nothing is normalized.
- A sign flip turns 0 into -0.
- Reversing a triangle exchanges its second and third corners, so the first stays first.
- In a search, q and -q are the same rotation, a triangle may start at any corner, and 0 equals -0.
- A search's tolerance is 0 unless it's given. It's absolute, and the same for every example.
- A search refuses an example whose sizes don't match or whose numbers aren't finite, and a tolerance that's negative or NaN. With no examples, every candidate fits.
