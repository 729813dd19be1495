// A frozen index over records with two ordered keys, which counts or lists those inside a
// rectangle.

pub module
