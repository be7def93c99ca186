// What several modules' routes have in common.
import error
import json { Json }
import sql { Row }
import server/db { Tx }
import server/owned
import server/row

// The reply to a request that adds a row.
pub data Added is Json, Row { id: Int }

// Reads a list's `after` and `limit` from the query string.
pub type Paging = owned.Wanted<100>

// Fails unless `rows` have room for one more. A bill reads all of an event's rows, so each kind
// has a quota.
pub inline fn check_room<T: sql.Named>(edit tx: Tx, rows: sql.Rows<T>, quota: Int) {
  if row.required(tx.one<Int>("select count(*) from {rows}")) >= quota {
    fail error.conflict("an event has at most {quota} of these", code: "too_many")
  }
}
