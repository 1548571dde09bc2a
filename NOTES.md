# Notes

## Open questions about the spec
- **Does a mirror always reverse triangles?** We say no. Each convention names the winding that it shows from outside, and corners are reversed exactly when the two differ. So glTF to Unity mirrors and reverses, but glTF to Unreal mirrors and doesn't reverse.
- **Which ways of storing rotations count?** Quaternions (w first or last, active or passive), matrices (either layout) and spin vectors. Euler angles and units of length need arithmetic, so they're left out.
- **Is a matrix's input converted too?** Yes. A matrix maps a convention's space to the same convention's space, as a node's transform does. A projection into clip space isn't such a matrix.

## Rules that must always hold
1. Converting there and back restores every bit.
2. What was to my right, above me or ahead of me still is after a conversion.
3. Converting a rotated point agrees, within rounding, with rotating the converted point by the converted rotation.
4. The outside of a triangle still faces out, and its corners are reversed only when that takes it.
5. A chain that's combined into one conversion gives the same bits as its steps do.
6. A search by examples returns every convention that fits them, and no other.
7. An array that's refused is left as it was.
