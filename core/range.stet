import ./number { Number }

// The numbers from `low` to `high`, including both.
pub data Range { low: Number, high: Number }

pub spec fn Range.has(self, n: Int) -> Bool { @low.exact() <= n <= @high.exact() }
