// The routes that create and list sets.
import json { Json }
import sql { Row }
import server/db { Page, Tx }
import server/http { Created, SignedIn }
import server/owned
import server/row
import server/row_ids { Id }
import server/verbs { Verbs }
import ./access { Sets }
import ./names { Name }

pub fn add_routes(edit router: http.Router<Text>) {
  router.change("POST /sets", add_set)
  router.read("GET /sets", list_sets)
}

data NewSet is Json { name: Name }
data Summary is Json, Row { id: Id<Sets>, name: Text }

fn add_set(member: SignedIn<Text>, edit tx: Tx, new: NewSet) -> Created<Summary> {
  Created(
    row.required(
      tx.execute_one<Summary>(
        "insert into {access.sets(member)} (name) values ({new.name}) returning *"
      )
    )
  )
}

fn list_sets(member: SignedIn<Text>, paging: owned.Wanted<100>) -> Page<Summary> {
  db.page<Summary>(access.sets(member), "id", paging.page())
}
