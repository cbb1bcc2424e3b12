// A tag is a comment that says which page or job sent a query, as in /*job:Import*/.
import ./comments
import ./cut_offs { Extent }

const max_name_size = 100

const name_characters =
  ascii_set_where(byte => byte.is_letter() or byte.is_digit() or "_/:.%-".has(byte))

// Returns the source from the query's last tag that gives one.
pub fn source_of(query: Str, extent: Extent) -> Text? {
  comments.texts(query, extent).filter_map(tag => source_in(tag)).last()
}

fn source_in(tag: Str) -> Text? {
  if last_name(tag, "controller") is some(controller) and last_name(tag, "action") is some(action) {
    return "{controller}#{action}"
  }

  last_name(tag, "job")
}

fn last_name(tag: Str, key: Str) -> Text? {
  tag.split(',').filter_map(pair => name_in(pair.trim(), key)).last()
}

fn name_in(pair: Str, key: Str) -> Text? {
  rest = try pair.strip_prefix(key)
  name = try (rest.strip_prefix(":") else rest.strip_prefix("='")?.strip_suffix("'"))
  is_name = 1 <= name.size <= max_name_size and name.bytes.all(byte => name_characters.has(byte))
  if is_name { name } else { none }
}
