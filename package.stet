stet 55

// The claims count slices by the calls to copying.stet, and would miss a copy made anywhere else.
limits
  only copying may use prelude.Slice.copy_from, prelude.Slice.copy_items
