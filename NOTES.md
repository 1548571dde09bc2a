# Notes

## Open questions about the spec
- Should rule 13 reach two extremes that the advised tolerance can't? A corner index that was rounded, as a 32-bit float does above 16,777,216, fits nothing, since rule 9 keeps corners exact. And a millionth is too little for unprinted 32-bit floats that are all below 1e-38. For now README.md names both as limits of its advice.

## Rules that must always hold
1. Converting there and back restores every bit.
2. What was to my right, above me or ahead of me still is after a conversion.
3. Converting a rotated point agrees, within rounding, with rotating the converted point by the converted rotation.
4. The outside of a triangle still faces out, and its corners are reversed only when that takes it.
5. A chain that's combined into one conversion gives the same bits as its steps do.
6. A search by examples returns every convention that fits them, once, and no other, and never misses the convention that really made them.
7. An array or a buffer of records that's refused is left as it was. That covers just what the one call was given.
8. Converting floats, bytes, corners or records never allocates.
9. Raising a search's tolerance never loses an answer, and changes nothing if all the examples are of triangle corners.
10. Each field of a record gets exactly the bits that it would get in a packed array of its kind, and no other byte changes, except to move with its record. Rules 1 to 5 hold for records too.
11. The bitangent of a converted normal and tangent is the converted bitangent.
12. A converted buffer of signed integers stands for the same values as if it had been widened to floats and those converted.
13. With the tolerance that README.md advises, printing numbers or storing them as 32-bit floats never hides the real convention.
14. A search on a whole mesh or scene takes a few seconds at most, whatever the order of its examples or their items, and even if most items settle nothing. Every item still counts.

## Other rules that a user would notice
- A spin is read with the hand of its own frame, so that a point's velocity is spin × point in every convention. A passive convention changes only quaternions.
- A quaternion's w is never negated, and nothing is normalized.
- A tangent's x, y and z convert as a position does. Its w stays last, and has its sign flipped exactly when the conversion mirrors, even if it's 0 or NaN.
- A sign flip turns a float's 0 into -0. An integer is negated, so its 0 stays 0.
- A buffer is refused for a -128 or a -32768 only if the conversion would negate that very number. One that only moves, or that's outside every field, is kept. So a combined chain may accept a buffer that one of its steps would refuse, but never the other way round.
- That refusal gives the offset in bytes of the first such number, in the buffer as it was given. A wrong size is reported before it.
- Reversing a triangle exchanges its second and third corners, so the first stays first.
- In a search, q and -q are the same rotation, a triangle may start at any corner, and 0 equals -0. A negated tangent is a different tangent.
- A search's tolerance is 0 unless it's given. It's absolute, and the same for every kind but `:triangle_corners`.
- A search compares `:triangle_corners` exactly, even with an infinite tolerance. A corner that isn't a whole number isn't refused, and is compared exactly too.
- A search refuses an example whose sizes don't match or whose numbers aren't finite, and a tolerance that's negative or NaN. With no examples, every candidate fits.
- A record layout is refused if its stride is less than 1, a field lies outside its record, two fields share a byte, a field holds unsigned integers that aren't corners, or it's marked as triangles and has a field of either triangle kind. There's no other limit.
- A refusal names a field by its position in the caller's list, from 0. Of several faults it gives one: the stride, or else the first field that's wrong by itself, or else the overlap that's nearest the record's start.
- The last record may stop short if all its fields are whole, so a layout with no fields accepts a buffer of any size.
- A layout that's marked as triangles only accepts whole triangles of full records, even if it has no fields or the conversion reverses nothing. Reversing exchanges the second and third records, with all their bytes.

The owner has settled these:
- The package needn't work in a program that says `must not panic`. README.md gives the way around.
- Corners are reversed exactly when the two windings differ, mirror or not. So glTF to Unity mirrors and reverses, but glTF to Unreal mirrors and doesn't reverse.
- Rotations are quaternions, matrices or spin vectors. Euler angles and units of length stay out.
- A matrix maps a convention's space to itself, as a node's transform does. A projection into clip space isn't such a matrix.
- No call starts a thread. Callers can run their own parallel loop.
- A buffer with a -128 or a -32768 that has to be negated is refused, even for a grid that uses the whole range.
