// Builds expressions from text, and reads their bounds and values.
import symsize { Expr, index, unknown }
import ./formulas { build, parse }

// Builds an expression from its text, over the unknowns that most tests share.
pub fn expr(text: Str) -> Expr {
  (d, h, w) = (unknown("d", 1, 64), unknown("h", 1, 1000), unknown("w", 1, 1000))
  unknowns = Map<Text, Expr>.of_pairs([
    ("x", unknown("x", -1000, 1000)),
    ("y", unknown("y", -1000, 1000)),
    ("n", unknown("n", 0, 4096, multiple_of: 8)),
    ("lane", unknown("lane", 0, 3)),
    ("row", index("row", h)),
    ("col", index("col", w)),
    ("i", index("i", h.mul(w))),
    ("d", d),
    ("h", h),
    ("w", w),
  ])

  build(parse(text), unknowns)
}

pub fn simplified(text: Str) -> Text { "{expr(text)}" }

pub fn bounds_of(value: Expr) -> Text {
  bounds = value.bounds()
  "{bounds.low} to {bounds.high}"
}

pub fn value_of(value: Expr, pairs: [(Text, Int)]) -> Int? {
  value.evaluate(Map.of_pairs(pairs)).to_int()
}

// The names that random formulas use, with ranges too wide to settle many divisions.
pub fn wide_unknowns() -> Map<Text, Expr> {
  w = unknown("w", 1, 300)
  Map.of_pairs([
    ("x", unknown("x", -500, 600)),
    ("n", unknown("n", 0, 900, multiple_of: 4)),
    ("m", unknown("m", -20, -1)),
    ("c", index("c", w)),
    ("w", w),
  ])
}
