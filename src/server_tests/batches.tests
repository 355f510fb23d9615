// A batch's form, its labels and its one report.
import /src/bodies { add_group, batch }
import /src/changes { Changes }
import /src/main { with_server }
import ./helpers/crew { admin }
import ./helpers/samples { set_for_batches }
import ./helpers/sending { expect_saved, malformed_field, refusal, refuse_batch, save_batch, send }
import ./helpers/shown { current_revision, field, revisions_for }

with main

const add_and_aim_fill: [Str] = [
  `{"op":"add","name":"fill","kind":"light","at":{"z":3000},"as":"fill"}`,
  `{"op":"aim","object":"fill","target":5}`,
]

test "a batch has 1 to 100 steps, none of which is a batch, and is checked before based_on" {
  with_server(() => {
    set_for_batches()
    for count in [0, 101] {
      expect malformed_field(batch(List.filled(count, add_group))) == "edits"
    }

    expect malformed_field(`{"op":"batch"}`) == "edits"
    for step in [
      batch([add_group]),
      "5",
      "null",
      `{"object":5}`,
      `{"op":"delete"}`,
      `{"op":"delete","object":5,"object":5}`,
      `{"op":"delete","object":5,"prop":"door"}`,
      `{"op":"move","object":5,"to":{"turns":4}}`,
      `{"op":"move","object":5,"to":{"x":2000000001}}`,
    ] {
      expect malformed_field(batch([`{"op":"delete","object":99}`, step])).starts_with("edits[1]")
    }

    stale = admin().post("/sets/1/edits?based_on=9", batch([`{"op":"delete","object":99}`]))
    expect refusal(stale) == "stale"
    full = admin().post("/sets/1/edits?based_on=10", batch(List.filled(100, add_group)))
    expect full.int_at("steps.99.created") == 106 and current_revision() == 11
  })
}

test "a light that's added and aimed in one batch is one entry, for just the shot that it lights" {
  with_server(() => {
    set_for_batches()
    expect refusal(admin().post("/sets/1/edits?based_on=9", batch(add_and_aim_fill))) == "stale"
    reply = save_batch(add_and_aim_fill, Changes { added: [7] }, shots: [2])
    expect reply.body
      == `{"based_on":10,"copies":[],`
        + `"changes":{"added":[7],"removed":[],"regrouped":[],"moved":[],"reaimed":[]},`
        + `"shots":[{"id":2,"cause_count":1,"causes":[{"object":7,"reason":"entered"}]}],`
        + `"steps":[{"created":7,"copies":[]},{"copies":[]}]}`

    expect revisions_for(1) == [] and revisions_for(2) == [11]
    entry = admin().get("/sets/1/edits/11")
    expect entry.json_at("report") == reply.body and entry.text_at("request.op") == "batch"
    expect entry.text_at("request.edits.0.as") == "fill"
    expect entry.text_at("request.edits.1.object") == "fill"
  })
}

test "a batch groups a selection, and can then move the group" {
  with_server(() => {
    set_for_batches()
    add = `{"op":"add","name":"all","kind":"group","at":{"x":500,"turns":2},"as":"g"}`
    regroup = `{"op":"reparent","objects":[1,5],"parent":"g"}`
    grouped = Changes { added: [7], regrouped: [1, 5] }
    if each(false, true) {
      move = `{"op":"move","object":"g","to":{"x":600,"turns":2}}`
      moved = Changes { ..grouped, moved: [1, 2, 5, 6], reaimed: [3, 6] }
      _ = save_batch([add, regroup, move], moved, shots: [1, 2])
      expect field(5, "on_stage.x") == "-2900"
    } else {
      _ = save_batch([add, regroup], grouped, shots: [])
    }

    expect field(5, "local") == `{"x":3500,"y":0,"z":0,"turns":2}`
  })
}

test "a step can name a copy that an earlier step made, and no other" {
  with_server(() => {
    set_for_batches()
    twin = `{"op":"duplicate","object":1,"at":{"x":5000},"as":"twin"}`
    aim = `{"op":"aim","object":3,"target":{"copy_of":2,"in":"twin"}}`
    _ = refuse_batch([twin, aim.replace(`"copy_of":2`, `"copy_of":5`)], "no_such_object", at: 1)

    reply = save_batch([twin, aim], Changes { added: [7, 8, 9], reaimed: [3] }, shots: [1])
    expect reply.int_at("steps.0.created") == 7
    expect reply.json_at("steps.0.copies")
      == `[{"original":1,"id":7},{"original":2,"id":8},{"original":6,"id":9}]`
    expect reply.json_at("shots.0.causes") == `[{"object":3,"reason":"left"}]`
    expect field(3, "aim.target") == "8" and field(9, "aim.target") == "8"
    expect admin().get("/sets/1/edits/11").json_at("request.edits.1.target")
      == `{"copy_of":2,"in":"twin"}`
  })
}

test "a label is never an id, and a copy can be named after its original has gone" {
  with_server(() => {
    set_for_batches()
    steps = [
      `{"op":"add","name":"cup","kind":"scenery","parent":2,"as":"5"}`,
      `{"op":"duplicate","object":2,"as":"twin"}`,
      `{"op":"delete","object":"5"}`,
      `{"op":"rename","object":{"copy_of":"5","in":"twin"},"name":"mug"}`,
    ]

    _ = save_batch(steps, Changes { added: [8, 9] }, shots: [1])
    expect field(9, "name") == `"mug"` and field(5, "name") == `"door"`
  })
}

test "what a batch undoes isn't reported, though it takes a revision and its ids" {
  with_server(() => {
    set_for_batches()
    steps: List<Str> = [
      `{"op":"move","object":5,"to":{}}`,
      `{"op":"move","object":5,"to":{"x":-3000}}`,
      `{"op":"add","name":"test","kind":"light","as":"t"}`,
      `{"op":"delete","object":"t"}`,
    ]

    _ = refuse_batch(steps + [`{"op":"rename","object":"t","name":"a"}`], "no_such_object", at: 4)
    expect save_batch(steps, Changes {}, shots: []).int_at("steps.2.created") == 7
    expect send(admin(), add_group).int_at("created") == 8
  })
}

test "a batch that misuses a label is malformed, and a label lasts for just one batch" {
  with_server(() => {
    set_for_batches()
    add = `{"op":"add","name":"a","kind":"group","as":"a"}`
    (twin, missing) = (`{"op":"duplicate","object":1,"as":"a"}`, `{"op":"delete","object":99}`)
    expect_saved(batch([add]))
    for (first, second) in [
      (add, add),
      (add, twin),
      (add, `{"op":"delete","object":"A"}`),
      (add, `{"op":"delete","object":{"copy_of":2,"in":"a"}}`),
      (twin, `{"op":"delete","object":{"copy_of":"b","in":"a"}}`),
      (twin, `{"op":"delete","object":{"copy_of":2,"in":"b"}}`),
      (twin, `{"op":"delete","object":{"copy_of":2,"in":7}}`),
      (twin, `{"op":"delete","object":{"copy_of":2}}`),
      (twin, `{"op":"delete","object":{"copy_of":2,"in":"a","x":1}}`),
      (twin, `{"op":"delete","object":{"copy_of":{"copy_of":2,"in":"a"},"in":"a"}}`),
      (missing, `{"op":"rename","object":1,"name":"b","as":"b"}`),
      (missing, `{"op":"add","name":"a","kind":"group","as":""}`),
      (missing, `{"op":"add","name":"a","kind":"group","as":7}`),
      (missing, add.replace(`"as":"a"`, `"as":"` + "a".repeat(201) + `"`)),
    ] {
      expect malformed_field(batch([first, second])).starts_with("edits[1]")
    }

    // Each place that takes an id uses "a" here, which only the last step defines.
    for step in [
      `{"op":"add","name":"a","kind":"group","parent":"a"}`,
      `{"op":"rename","object":"a","name":"b"}`,
      `{"op":"move","object":"a","to":{}}`,
      `{"op":"reparent","objects":[1,"a"],"parent":0}`,
      `{"op":"reparent","objects":[1],"parent":"a"}`,
      `{"op":"duplicate","object":"a"}`,
      `{"op":"duplicate","object":1,"parent":"a"}`,
      `{"op":"dissolve","object":"a"}`,
      `{"op":"delete","object":"a"}`,
      `{"op":"prune","object":"a"}`,
      `{"op":"aim","object":"a","target":1}`,
      `{"op":"aim","object":3,"target":"a"}`,
      `{"op":"clear_aim","object":"a"}`,
      `{"op":"lock","object":"a","prop":"b"}`,
      `{"op":"unlock","object":"a"}`,
    ] {
      expect malformed_field(batch([missing, step, add])) == "edits[1]"
      expect send(admin(), step).status() == 400
    }

    expect malformed_field(batch([`{"op":"duplicate","object":"a","as":"a"}`])) == "edits[0]"
    expect malformed_field(add) == "as" and malformed_field(twin) == "as"
    expect current_revision() == 11
  })
}

test "a retry doesn't run a batch twice, and its key can't be used for other steps" {
  with_server(() => {
    set_for_batches()
    sender = admin().with_header("idempotency-key", "k")
    _ = simulate(only: [:lost_reply], () => send(sender, batch(add_and_aim_fill)))
    expect send(sender, batch(add_and_aim_fill)).int_at("steps.0.created") == 7
    expect refusal(send(sender, batch(add_and_aim_fill[..1]))) == "key_reused"
    expect current_revision() == 11 and send(admin(), add_group).int_at("created") == 8
  })
}
