// Reads back what the server shows of the first set.
import json { Json }
import /src/geometry { Point, Pose }
import /src/scene { Kind }
import ./crew { admin }

pub data ShownAim { target: Int, offset: Point, on_stage: Point }

pub data ShownObject {
  id: Int,
  name: Text,
  kind: Kind,
  parent: Int?,
  local: Pose,
  on_stage: Pose,
  locked_to: Text?,
  aim: ShownAim?,
}

pub data ShownSet is Json { revision: Int, objects: List<ShownObject> }

pub fn shown_set() -> ShownSet { json.decode<ShownSet>(admin().get("/sets/1").body) }

pub fn object_ids() -> List<Int> { shown_set().objects.map(object => object.id) }

pub fn current_revision() -> Int { admin().get("/sets/1").int_at("revision") }

// Returns one field of an object in the first set, as JSON.
pub fn field(id: Int, name: Str) -> Text {
  set = admin().get("/sets/1")
  for at in 0..set.int_at("objects.size") {
    if set.int_at("objects.{at}.id") == id { return set.json_at("objects.{at}.{name}") }
  }

  panic("there's no object {id}")
}

// Returns the subjects of the shot at this place in the plan, counted from 1, as JSON.
pub fn subjects(shot: Int) -> Text {
  admin().get("/sets/1/shots").json_at("shots.{shot - 1}.subjects")
}

// Returns the revisions that the history lists for a shot, newest first.
pub fn revisions_for(shot: Int) -> List<Int> {
  listed = admin().get("/sets/1/edits?shot={shot}")
  List.filled_by(listed.int_at("items.size"), at => listed.int_at("items.{at}.revision"))
}
