# Notes

## Rules that must always hold
1. Converting there and back restores every bit, and a chain that's combined into one conversion gives the same bits as its steps do.
2. Converted data means what it did. What was to my right, above me or ahead of me still is. Converting a rotated point agrees, within rounding, with rotating the converted point by the converted rotation. The bitangent of a converted normal and tangent is the converted bitangent.
3. The outside of a triangle still faces out, and its corners are reversed only when that takes it.
4. Each field of a record gets exactly the bits that it would get in a packed array of its kind, and no other byte changes, except to move with its record. The rules above hold for records too.
5. A converted buffer of signed integers stands for the same values as if it had been widened to floats and those converted.
6. An array or a buffer of records that's refused is left as it was. That covers just what the one call was given.
7. Converting floats, bytes, corners or records never allocates, and no call starts a thread.
8. A search by examples returns every convention that fits them, once, and no other. It never misses the convention that really made them. With the tolerance that README.md advises, that holds even if the numbers were printed or stored as 32-bit floats, outside the two limits that it names: a corner index that was rounded, and unprinted 32-bit floats that are all below 1e-38.
9. Raising a search's tolerance never loses an answer, and changes nothing if all the examples are of triangle corners.
10. A search on a whole mesh or scene takes a few seconds at most, whatever the order of its examples or their items, and even if most items settle nothing. Every item still counts.

## Other rules that a user would notice
- A spin is read with the hand of its own frame, so that a point's velocity is spin × point in every convention.
- A passive convention changes only quaternions. A quaternion's w is never negated, and nothing is normalized.
- Negating a float flips its sign even if it's 0 or NaN, as a tangent's w may be. An integer's 0 stays 0.
- Corners are reversed exactly when the two windings differ, mirror or not. The second and third change places, so the first stays first.
- Rotations are quaternions, matrices or spin vectors, and never Euler angles. A projection into clip space isn't a matrix that can be converted.
- A combined chain accepts a -128 or a -32768 whose negations cancel, though its steps would refuse it.
- Of a buffer's several faults, a refusal gives its type, or else its size, or else the first integer that can't be negated, as the buffer was given. Of a layout's, it gives the stride, or else the first field that's wrong by itself, or else the overlap that's nearest the record's start.
- A layout may have no fields. It then accepts a buffer of any size, unless it's marked as triangles.
- A search's tolerance is absolute, and is 0 unless it's given. With no examples, every candidate fits.
