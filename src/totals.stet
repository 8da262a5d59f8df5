// Arithmetic on totals of costs and gains. It's kept here so that the proofs can rule out every
// other panic. A total would need over nine thousand million misses to get this far.

pub fn add(a: Int, b: Int) -> Int { a.checked_add(b) else too_large() }

pub fn subtract(a: Int, b: Int) -> Int { a.checked_sub(b) else too_large() }

pub fn too_large() -> never { panic("there are too many spans or trials to count") }
