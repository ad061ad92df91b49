// Counts of what has really gone by: bytes, lines, events, jobs, channel numbers and milliseconds.

pub fn plus(count: Size, more: Size) -> Size { Size.of(count + more) else too_many() }

// The one panic that main's claim allows. A count has room for 2^56, which at a gigabyte a second
// is over two years of one stream.
pub fn too_many() -> never { panic("a count passed 2^56") }
