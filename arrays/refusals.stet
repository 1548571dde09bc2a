// Why an array is refused.

part of shuffles

// An array's size wasn't a whole number of items. Both sizes count the array's own elements.
pub data IncompleteItem { size: Size, item_size: Size }

IncompleteItem is Shown {
  fn text(self) -> Text {
    "an array of size {@size} can't be cut into items of size {@item_size}"
  }
}

internal fn check_whole_items(size: Size, item_size: Size) fails IncompleteItem {
  require item_size > 0

  if size % item_size != 0 { fail IncompleteItem { size, item_size } }
}

// Unsigned integers have no sign to flip, so they can only be triangle corners. Despite this name,
// signed integers will do as well as floats.
pub data NeedsFloats { kind: Kind }

NeedsFloats is Shown {
  fn text(self) -> Text {
    "{@kind.name} have to be stored as floats or signed integers"
  }
}

// A conversion would have negated -128 in 8 bits or -32768 in 16, whose opposite doesn't fit.
// Keeping it would leave a point on the wrong side, and clamping it would lose the way back. The
// offset is that of the first such number, in bytes from the buffer's start.
pub data CannotNegate { offset: Size }

CannotNegate is Shown {
  fn text(self) -> Text {
    "the integer at byte {@offset} has to be negated, but its opposite is too large for its type"
  }
}
