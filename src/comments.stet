// Finds a query's /* */ comments, but never one that might be part of a value.
//
// Where standard_conforming_strings is off, \' doesn't end a string. We can't see another session's
// setting, so the query is read both ways.
import sql
import ./cut_offs { Extent }

data Span { start: Size, end: Size }

// Returns what each closed comment has between its /* and its */.
pub fn texts(query: Str, extent: Extent) -> List<Str> {
  find(query, extent).map(span => query[span.start + 2..span.end - 2])
}

// Returns the query with spaces in place of its closed comments, so its size is the same.
pub fn blank_out(query: Str, extent: Extent) -> Text {
  var text = ""
  for span in find(query, extent) {
    text.add(query[text.size..span.start])
    text.add(" ".repeat(span.end - span.start))
  }

  text + query[text.size..]
}

fn find(query: Str, extent: Extent) -> List<Span> {
  may_be_value = quoted_with_escapes(query, extent)
  var spans = List<Span>(), start = 0
  for token in sql.tokens(query) {
    end = start + token.text.size
    if token.kind is :block_comment and token.is_closed and not may_be_value[start..end].has(true) {
      spans.push(Span { start, end })
    }

    start = end
  }

  spans
}

// Returns whether each byte might be in quotes, if a backslash escapes a quote in any string.
fn quoted_with_escapes(query: Str, extent: Extent) -> List<Bool> {
  var is_quoted = List<Bool>()
  for token in sql.tokens(query.replace(`\\`, "  ").replace(`\'`, "  ")) {
    is_in_quotes = token.kind is :string | :quoted_name

    // Postgres would have refused the query, so that isn't how it was read.
    if is_in_quotes and not token.is_closed and not extent.may_lack_end() {
      return List.filled(query.size, false)
    }

    is_quoted.grow_by(token.text.size, is_in_quotes)
  }

  is_quoted
}
