// Previews, and which shots a report says that an edit affects.
import json
import /src/bodies { reparent }
import /src/changes { Changes }
import /src/generated { DrawnEdit }
import /src/main { with_server }
import ./helpers/crew { admin, hire }
import ./helpers/samples { set_for_batches, set_for_lights, set_for_limits, set_for_poses }
import ./helpers/sending {
  causes_in, causes_of, expect_saved, preview, refusal, save_batch, save_edit, send,
}
import ./helpers/shown { ShownSet, shown_set, subjects }

with main

type BasedOn = left_out | current | earlier | later | blank | word | twice

fn BasedOn.query(self, revision: Int) -> Text {
  match self {
    :left_out => ""
    :current => "?based_on={revision}"
    :earlier => "?based_on={revision - 1}"
    :later => "?based_on={revision + 1}"
    :blank => "?based_on="
    :word => "?based_on=now"
    :twice => "?based_on={revision}&based_on={revision}"
  }
}

type Requests = List<(DrawnEdit, BasedOn)> where 1 <= it.size <= 6

test "a preview saves nothing, and says what the edit then does" {
  with_server(() => {
    ann = set_for_poses()
    _ = send(ann, `{"op":"aim","object":5,"target":3}`)
    for (change, changes) in [
      (
        `{"op":"move","object":2,"to":{}}`,
        `{"added":[],"removed":[],"regrouped":[],"moved":[2,3],"reaimed":[5]}`,
      ),
      (
        `{"op":"duplicate","object":2}`,
        `{"added":[7,8],"removed":[],"regrouped":[],"moved":[],"reaimed":[]}`,
      ),
      (
        `{"op":"dissolve","object":1}`,
        `{"added":[],"removed":[1],"regrouped":[2,4,7],"moved":[],"reaimed":[]}`,
      ),
      (
        `{"op":"delete","object":2}`,
        `{"added":[],"removed":[2,3],"regrouped":[],"moved":[],"reaimed":[5]}`,
      ),
    ] {
      before = ann.get("/sets/1").body
      foreseen = preview(ann, change)
      expect foreseen.json_at("changes") == changes and ann.get("/sets/1").body == before
      expect send(ann, change).body == foreseen.body
    }

    expect refusal(preview(ann, `{"op":"delete","object":0}`)) == "stage_is_fixed"
  })
}

test "a preview gets just the reply that the same request gets as an edit" (requests: Requests) {
  with_server(() => {
    ann = set_for_poses()
    _ = admin().post("/sets/1/shots", `{"name":"insert","camera":6,"subjects":[3]}`)
    for (drawn, based_on) in requests {
      set = json.decode<ShownSet>(ann.get("/sets/1").body)
      query = based_on.query(set.revision)
      change = json.encode(drawn.edit_of(set.objects.map(object => object.id)))
      foreseen = ann.post("/sets/1/previews{query}", change)
      reply = ann.post("/sets/1/edits{query}", change)
      expect foreseen.status() == reply.status() and foreseen.body == reply.body
    }
  })
}

test "a supervisor asks which shots an edit would affect" {
  with_server(() => {
    (_, sue) = (set_for_poses(), hire("sue", :supervisor))
    _ = sue.post("/sets/1/shots", `{"name":"empty room","camera":6}`)
    _ = sue.post("/sets/1/shots", `{"name":"insert","camera":6,"subjects":[3]}`)
    expect preview(sue, `{"op":"move","object":2,"to":{}}`).json_at("shots")
      == `[{"id":2,"cause_count":1,"causes":[{"object":3,"reason":"moved"}]}]`

    // The booth also carries the lamp, which has no aim.
    expect causes_of(`{"op":"move","object":1,"to":{}}`)
      == [(1, 4, :moved), (2, 3, :moved), (2, 4, :moved)]
  })
}

test "a shot's causes are all counted, and the first ten are listed" {
  with_server(() => {
    ann = set_for_poses()
    for _ in 0..4 { _ = send(ann, `{"op":"duplicate","object":2,"parent":2}`) }
    _ = admin().post("/sets/1/shots", `{"name":"stack","camera":6,"subjects":[2]}`)
    reply = send(ann, `{"op":"delete","object":1}`)
    expect reply.int_at("shots.0.cause_count") == 33 and reply.int_at("shots.0.causes.size") == 10
  })
}

test "a light with no aim counts for every shot, wherever it's nested" {
  with_server(() => {
    set_for_lights()
    expect causes_of(`{"op":"move","object":6,"to":{"z":500}}`) == [(1, 6, :moved), (2, 6, :moved)]
    expect causes_of(`{"op":"reparent","objects":[6],"parent":0}`) == []
    expect causes_of(`{"op":"delete","object":6}`) == [(1, 6, :left), (2, 6, :left)]
  })
}

test "aiming a light narrows its shots, and clearing its aim widens them" {
  with_server(() => {
    set_for_lights()
    expect causes_of(`{"op":"aim","object":6,"target":1}`) == [(1, 6, :reaimed), (2, 6, :left)]
    expect causes_of(`{"op":"move","object":6,"to":{"z":500}}`) == [(1, 6, :moved)]
    expect causes_of(`{"op":"clear_aim","object":6}`) == [(1, 6, :reaimed), (2, 6, :entered)]
    expect causes_of(`{"op":"add","name":"fill","kind":"light","parent":1}`)
      == [(1, 7, :entered), (2, 7, :entered)]

    shown = shown_set().objects
    expect shown.filter(object => object.aim is not none).map(object => object.id) == [3]
  })
}

test "a batch reports only the shots that end up different" {
  with_server(() => {
    set_for_batches()
    reply = save_batch(
      [`{"op":"dissolve","object":1}`, `{"op":"aim","object":3,"target":2}`],
      Changes { removed: [1], regrouped: [2, 6], reaimed: [3] },
      shots: [1],
    )

    expect reply.json_at("shots.0.causes")
      == `[{"object":1,"reason":"left"},{"object":3,"reason":"reaimed"}]`
    expect subjects(1) == "[2,6]"
  })
}

test "a light that aims at a group stops counting for a subject that's reparented out of it" {
  with_server(() => {
    set_for_limits()
    reply = save_edit(reparent([2], 0), Changes { regrouped: [2] }, shots: [1])
    expect causes_in(reply) == [(1, 4, :left)]
    _ = save_edit(`{"op":"move","object":4,"to":{"z":2500}}`, Changes { moved: [4] }, shots: [])
  })
}

test "a shot whose camera is deleted no longer covers that camera's target" {
  with_server(() => {
    set_for_limits()
    expect admin().post("/sets/1/shots", `{"name":"room","camera":3}`).int_at("id") == 2
    expect_saved(`{"op":"aim","object":3,"target":2}`)
    reply = save_edit(`{"op":"delete","object":3}`, Changes { removed: [3] }, shots: [1, 2])
    expect causes_in(reply) == [(1, 3, :left), (2, 2, :left), (2, 3, :left), (2, 4, :left)]
    expect causes_of(`{"op":"move","object":2,"to":{"x":300}}`) == [(1, 2, :moved)]
  })
}
