// Postgres cuts a long query off. It keeps one byte less than `track_activity_query_size`, less any
// character that would be split.

pub data QueryLimit { size: Size = 1024 }

pub fn QueryLimit.cuts_off(self, query: Str) -> Bool { query.size >= @size - 4 }

// In hiding values, a query that would fill the default size is treated with the same care.
pub fn QueryLimit.may_cut_off(self, query: Str) -> Bool {
  @cuts_off(query) or QueryLimit {}.cuts_off(query)
}
