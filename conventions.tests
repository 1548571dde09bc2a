expect MatrixLayout.from_terms(:column_major, :column_vectors) == :contiguous_axes
expect MatrixLayout.from_terms(:row_major, :row_vectors) == :contiguous_axes
expect MatrixLayout.from_terms(:row_major, :column_vectors) == :interleaved_axes
expect MatrixLayout.from_terms(:column_major, :row_vectors) == :interleaved_axes

test "every convention is listed once" {
  all = Convention.all()
  expect all.size == 48 * 2 * 2 * 2 * 2 and Set.of(all).size == all.size
}
