// Sends edits to the first set, and checks the replies.
import json { Json }
import server/scenarios { Reply, TestClient }
import server/test_db
import /src/bodies { batch }
import /src/changes { Changes }
import /src/impact { AffectedShot, Reason, list_causes }
import ./crew { admin }
import ./shown { current_revision }

data ShownReport is Json { changes: Changes, shots: List<AffectedShot> }

pub fn send(client: TestClient, change: Str) -> Reply { client.post("/sets/1/edits", change) }

pub fn preview(client: TestClient, change: Str) -> Reply { client.post("/sets/1/previews", change) }

// Sends an edit, whose preview has to get the same reply.
pub fn preview_and_send(change: Str) -> Reply {
  foreseen = preview(admin(), change)
  reply = send(admin(), change)
  expect foreseen.status() == reply.status() and foreseen.body == reply.body
  reply
}

// Returns the code of a reply that has to be a 409.
pub fn refusal(reply: Reply) -> Text {
  expect reply.status() == 409
  reply.text_at("code")
}

pub fn expect_saved(change: Str) { expect preview_and_send(change).status() == 200 }

// Saves an edit or a batch, which has to be one revision with just these changes and shots.
pub fn save_edit(change: Str, changes: Changes, shots: [Int]) -> Reply {
  revision = current_revision()
  reply = preview_and_send(change)
  expect reply.status() == 200 and reply.int_at("based_on") == revision
  report = json.decode<ShownReport>(reply.body)
  expect report.changes == changes and report.shots.map(shot => shot.id) == shots
  expect current_revision() == revision + 1
  reply
}

pub fn save_batch(steps: [Str], changes: Changes, shots: [Int]) -> Reply {
  save_edit(batch(steps), changes, shots)
}

// Sends a batch that has to be refused at one step, and to change no row.
pub fn refuse_batch(steps: [Str], code: Str, at: Int) -> Reply {
  before = test_db.read_rows()
  reply = preview_and_send(batch(steps))
  expect refusal(reply) == code and reply.text_at("field") == "edits[{at}]"
  expect test_db.read_rows() == before
  reply
}

// Returns the `field` of a malformed request, which is refused before `based_on` is looked at.
pub fn malformed_field(body: Str) -> Text {
  reply = admin().post("/sets/1/edits?based_on=0", body)
  expect reply.status() == 400 and preview(admin(), body).body == reply.body
  reply.text_at("field")
}

// Returns each of a report's causes as a shot, an object and a reason.
pub fn causes_in(reply: Reply) -> List<(Int, Int, Reason)> {
  affected = json.decode<ShownReport>(reply.body).shots
  expect affected.all(shot => shot.cause_count == shot.causes.size)
  list_causes(affected)
}

// Makes an edit, and returns its causes.
pub fn causes_of(change: Str) -> List<(Int, Int, Reason)> { causes_in(preview_and_send(change)) }
