// The sizes that shapes are drawn from, and values for their unknowns.
import symsize { Expr, Values, constant, index, unknown, unknown_between }
import ./arrays { numbers }

pub fn numeric_sizes() -> List<Expr> { numbers([2, 2, 3, 3, 4, 5, 6, 8, 12, 64, 1080, 4096]) }

pub fn unknown_sizes() -> List<Expr> {
  h = unknown("H", 1, 128)
  [
    h,
    unknown("W", 1, 128),
    unknown("N", 1, 1 << 40),
    unknown("pair", 1, 2),
    unknown("C", 3, 5),
    unknown("D", 8, 4096, multiple_of: 8),
    unknown_between("K", constant(1), h),
  ]
}

// Counts of tiles, and other sizes that are products or quotients.
pub fn tiled_sizes() -> List<Expr> {
  (h, w, tile) = (unknown("H", 1, 128), unknown("W", 1, 128), unknown("T", 1, 32))
  [
    h.add_int(7).floor_div_int(8),
    w.add_int(7).floor_div_int(8),
    w.add(tile).sub_int(1).floor_div(tile),
    unknown("D", 8, 4096, multiple_of: 8).floor_div_int(4),
    h.mul(w),
    h.mul_int(2),
    tile,
    unknown("B", 1, 128),
    constant(3),
    constant(8),
    constant(64),
  ]
}

// Sizes that have been padded or cropped.
pub fn padded_sizes() -> List<Expr> {
  (h, w) = (unknown("H", 1, 128), unknown("W", 1, 128))
  [
    h.add_int(2),
    w.add_int(2),
    w.mul_int(2).add_int(1),
    unknown("L", 3, 999).sub_int(2),
    unknown("B", 1, 128),
    constant(3),
    constant(64),
  ]
}

// The sizes of convolutions' outputs, and other sums of unknowns and divisions.
pub fn tangled_sizes() -> List<Expr> {
  (h, w) = (unknown("H", 1, 128), unknown("W", 1, 128))
  [
    h.sub(unknown_between("K", constant(1), h)).add_int(1),
    unknown("L", 3, 999).sub_int(3).floor_div_int(2).add_int(1),
    w.floor_div_int(2).add_int(1),
    w.floor_mod_int(8).add_int(1),
    h.add_int(7).floor_div_int(8).mul_int(8),
    h.add(w),
    unknown("B", 1, 128),
    constant(3),
    constant(8),
  ]
}

// Sizes that are positive, but are worked out from numbers that aren't.
pub fn negated_sizes() -> List<Expr> {
  (h, w, tile) = (unknown("H", 1, 128), unknown("W", 1, 128), unknown("T", 1, 32))
  [
    h.neg().floor_div_int(8).neg(),
    w.neg().floor_div(tile).neg(),
    w.floor_div_int(-2).neg(),
    h.add(h.neg().floor_mod_int(8)),
    constant(1).sub(constant(3).sub(unknown("L", 3, 999)).floor_div_int(2)),
    constant(129).sub(h),
    tile,
    unknown("B", 1, 128),
    constant(3),
  ]
}

// Mins and maxes of positive unknowns and numbers.
pub fn extreme_sizes() -> List<Expr> {
  (h, w, d) = (unknown("H", 1, 128), unknown("W", 1, 128), unknown("D", 8, 4096, multiple_of: 8))
  [
    h.max(w),
    h.min(w),
    w.min_int(8),
    h.max_int(3),
    d.min_int(32),
    h.min(w).min_int(16),
    unknown("N", 1, 1 << 40).clamp_int(4, 64),
    h,
    constant(3),
    constant(8),
  ]
}

// The lengths of tiles, written both ways. Each tile's index has a name that starts with `t`.
pub fn tile_lengths() -> List<Expr> {
  (h, w, d) = (unknown("H", 1, 128), unknown("W", 1, 128), unknown("D", 8, 4096, multiple_of: 8))
  (tile, eight) = (unknown("T", 1, 32), constant(8))
  tiles = [("t1", h, tile), ("t2", w, eight), ("t3", d, constant(32)), ("t4", constant(100), eight)]
  var lengths: List<Expr> = [w, tile, constant(3), eight]
  for (name, size, most) in tiles {
    start = most.mul(index(name, size.neg().floor_div(most).neg()))
    lengths.extend([most.min(size.sub(start)), start.add(most).min(size).sub(start)])
  }

  lengths
}

// A product of several tangled sizes may be too much for `compare`.
pub fn has_tangles(shape: [Expr]) -> Bool {
  tangled = (tangled_sizes() + negated_sizes()).filter(size => size.node() is :binary(..) | :neg(_))
  shape.count(size => tangled.has(size)) > 1
}

// Indexes from all over an array of this size, with the least sizes and with some larger ones.
pub fn some_assignments(size: Expr) -> List<Values> {
  names = ["H", "W", "N", "pair", "C", "D", "K", "B", "L", "T", "P", "one"]
  var all = List<Values>()
  for sizes in [
    [1, 1, 1, 1, 3, 8, 1, 1, 3, 1, 0, 1],
    [5, 7, 11, 2, 4, 16, 3, 2, 9, 3, 5, 1],
    [128, 8, 1, 1, 3, 8, 127, 1, 5, 32, 0, 1],
  ] {
    var values = Map<Text, Int>()
    for at, name in names { values[name] = sizes[at] }

    // Each tile is the last of its axis.
    values["t1"] = (values["H"] - 1) / values["T"]
    (values["t2"], values["t3"], values["t4"]) = ((values["W"] - 1) / 8, (values["D"] - 1) / 32, 12)
    cells = size.evaluate(values).to_int() else never
    for part in 0..=32 {
      values["i"] = (cells - 1) * part / 32
      all.push(values)
    }
  }

  all
}
