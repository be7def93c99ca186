// What several modules' routes have in common.
import json { Json }
import sql { Row }
import server/owned

// The reply to a request that adds a row.
pub data Added is Json, Row { id: Int }

// Reads a list's `after` and `limit` from the query string.
pub type Paging = owned.Wanted<100>
