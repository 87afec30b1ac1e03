import symsize { Expr }

pub fn bounds_of(expr: Expr) -> Text {
  bounds = expr.bounds()
  "{bounds.low} to {bounds.high}"
}
