# axes

A Stet package that moves positions, rotations and transforms between coordinate conventions, using only component shuffles and sign flips.
