// The edits that have been made to a set, so that a supervisor can ask about one afterward.
import error
import format { Flat }
import json { AsText, Json, RawJson }
import sql { Row }
import server/db { Page, Tx }
import server/http
import server/owned
import server/verbs { Verbs }
import ./access { Login, Member, WritableSet }

pub fn add_routes(edit router: http.Router<Login>) {
  router.query("GET /sets/:id/edits", list_edits)
  router.query("GET /sets/:id/edits/:revision", show_edit)
}

// The edit and its report are kept as the JSON of their day, and are never read as types again.
pub data Entry { revision: Int, shot_ids: List<Int>, request: RawJson, report: RawJson }

pub fn record(edit tx: Tx, set: WritableSet, entry: Entry) {
  tx.execute("""
    insert into {set.history()} (set_id, revision, author_id, shot_ids, request, report)
    values ({set.row.id}, {entry.revision}, {set.author},
      {entry.shot_ids}::bigint[], {entry.request.text()}, {entry.report.text()})
    """)
}

data Summary { revision: Int, author: Int, made_at: Moment, shots: List<Int> }
Summary is Json

Summary is Row {
  author as "author_id"
  shots as "shot_ids"
}

data Filter { shot: Int? = none }
Filter is http.Query { null_is_none = false }

fn list_edits(
  member: Member,
  edit tx: Tx,
  id: Int,
  filter: Filter,
  paging: owned.Wanted<100>,
) -> Page<Summary> {
  var rows = access.find_set(edit tx, member, id).history()
  if filter.shot is some(shot) { rows = rows.where("{shot} = any(shot_ids)") }
  tx.page<Summary>(rows, "revision desc", paging.page())
}

data EntryRow is Row { summary: Summary, request: AsText<RawJson>, report: AsText<RawJson> }
data Detail is Json { summary: Flat<Summary>, request: RawJson, report: RawJson }

fn show_edit(member: Member, edit tx: Tx, id: Int, revision: Int) -> Detail {
  rows = access.find_set(edit tx, member, id).history()
  found = error.found(tx.one<EntryRow>("select * from {rows} where revision = {revision}"))
  Detail { summary: Flat(found.summary), request: found.request.value, report: found.report.value }
}
