// The JSON of edits and batches, for the tests that send them.
import json

pub const add_group: Str = `{"op":"add","name":"group","kind":"group"}`

pub fn batch(steps: [Str]) -> Text { `{"op":"batch","edits":[` + steps.join(",") + "]}" }

pub fn prune(id: Int) -> Text { json.object().put("op", "prune").put("object", id).finish() }

pub fn reparent(objects: List<Int>, parent: Int) -> Text {
  json.object().put("op", "reparent").put("objects", objects).put("parent", parent).finish()
}
