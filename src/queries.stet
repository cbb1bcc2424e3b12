// A query's text holds people's data. It's private to this module, so no other can log, save or
// print it. Keep it that way: give Query no format, and no method that returns the text.
import ./cut_offs { Extent }
import ./shapes
import ./tags

pub type Query { text: Text, extent: Extent }

// `query_size` is the server's `track_activity_query_size`.
pub fn Query.new(take text: Text, query_size: Size = cut_offs.default_query_size) -> Query {
  extent = cut_offs.extent_of(text, query_size)
  Query { text, extent }
}

pub fn Query.shape(self) -> Text { shapes.of(@text, @extent) }

// The page or job that sent it, if it's tagged with one.
pub fn Query.source(self) -> Text? { tags.source_of(@text, @extent) }
