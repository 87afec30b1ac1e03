// Counts of things that are in memory, or that have been visited one by one. They can't really
// outgrow a Size, but no proof can know that, so this has the package's only panic.

pub fn one_more_than(count: Int) -> Size {
  proved require 0 <= count <= 1 << 60

  Size.of(count + 1) else out_of_room()
}

pub fn out_of_room() -> never { panic("an expression has more than 2^56 parts") }
