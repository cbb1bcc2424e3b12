import ./queries { Query }

// As Postgres shows it by default.
fn cut_off(start: Str) -> Query { Query((start + " b".repeat(600)).first_bytes(1023)) }

test "a shortened shape has no split character or final space" {
  (end, kept) = each(("abc", "ab"), ("é", "é"), ("aé", "a"), ("a", "a"), (" é", ""), ("😀", ""))
  start = "a".repeat(498)
  expect cut_off(start + end).shape() == "{start}{kept} ..."
}

test "a shape of up to 500 bytes is kept whole, even if its query was cut off" {
  name = "a".repeat(500)
  expect cut_off("{name} --").shape() == name
  expect cut_off("{name}a --").shape() == "{name} ..."
}

type NameSize = Int where 1 <= it <= 100

test "no tag changes the shape of a long list of columns" (
  column: NameSize,
  controller: NameSize,
  action: NameSize,
) {
  columns = List.filled_by(300, n => "\"{"é".repeat(column)}{n}\"")
  query = "select {columns.join(", ")} from works"
  (page, verb) = ("c".repeat(controller), "a".repeat(action))
  tagged = cut_off("/*controller:{page},action:{verb}*/ {query}")
  expect tagged.shape() == cut_off(query).shape()
  expect tagged.source() == "{page}#{verb}"
}

test "a query that would fill the default size is hidden alike on a server with more room" {
  query = `select '\' as a /*job:Import*/`
  (size, shape, source): (Size, Text, Text?) =
    each((1019, "select ? as a", "Import"), (1020, "select ?", none))
  padded = Query(query.pad_end(size), each(1024, 4096))
  expect padded.shape() == shape and padded.source() == source
}
