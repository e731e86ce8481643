// Every list is sent a page at a time.
import server/owned

// A query's `limit` and `after`. A page has 100 items, unless `limit` asks for fewer.
pub type Paging = owned.Wanted<100>
