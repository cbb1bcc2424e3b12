// A query's text holds people's data. It's private to this module, so no other can log, save or
// print it. Keep it that way: give Query no format, and no method that returns the text.
import ./query_limits { QueryLimit }
import ./shapes
import ./tags

pub type Query { text: Text, limit: QueryLimit }

pub fn Query.new(take text: Text, limit: QueryLimit = QueryLimit {}) -> Query {
  Query { text, limit }
}

// A query's tags and values move the place where it's cut off, so its shape stops well before that.
const max_cut_off_shape_size = 500

pub fn Query.shape(self) -> Text {
  shape = shapes.of(@text, @limit)
  if not @limit.cuts_off(@text) or shape.size <= max_cut_off_shape_size { return shape }

  "{shape.first_bytes(max_cut_off_shape_size).trim_end()} ..."
}

// The page or job that sent it, if it's tagged with one.
pub fn Query.source(self) -> Text? { tags.source_of(@text, @limit) }
