// Postgres cuts a long query off. It keeps one byte less than `track_activity_query_size`, less any
// character that would be split, and doesn't say that it has done so. That matters in two ways:
// - A value may have lost its closing quote, so hiding values takes more care.
// - Tags and values move the place of the cut, so a shape has to stop well before it.

pub const default_query_size = 1024

// How much of a query Postgres has kept.
pub type Extent =
  | whole
  | cut_off
  | doubtful  // This server has room for it, but it would fill the default size.

// Before the server's size was read, values were hidden with care in any query that fills the
// default size. `doubtful` keeps that up on a server with more room, so that those queries keep the
// shapes and sources that are already in its journal. It can only hide more.
pub fn extent_of(query: Str, query_size: Size) -> Extent {
  if fills(query, query_size) {
    :cut_off
  } else if fills(query, default_query_size) {
    :doubtful
  } else {
    :whole
  }
}

// The byte that's left unused and a split character make up at most four.
fn fills(query: Str, query_size: Size) -> Bool { query.size >= query_size - 4 }

pub fn Extent.may_lack_end(self) -> Bool { self is not :whole }

const max_cut_off_shape_size = 500

pub fn Extent.shorten(self, take shape: Text) -> Text {
  if self is not :cut_off or shape.size <= max_cut_off_shape_size { return shape }

  "{shape.first_bytes(max_cut_off_shape_size).trim_end()} ..."
}
