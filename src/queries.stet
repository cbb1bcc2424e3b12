// A query's text holds people's data. It's private to this module, so no other can log, save or
// print it. Keep it that way: give Query no format, and no method that returns the text.
import ./shapes
import ./tags

pub type Query { text: Text }

pub fn Query.new(take text: Text) -> Query { Query { text } }

pub fn Query.shape(self) -> Text { shapes.of(@text) }

// The page or job that sent it, if it's tagged with one.
pub fn Query.source(self) -> Text? { tags.source_of(@text) }
