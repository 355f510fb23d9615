// Which groups a prune removes, alone or as a step.
import json
import /src/bodies { add_group, batch, prune }
import /src/changes { Changes }
import /src/main { with_server }
import ./helpers/crew { admin }
import ./helpers/races { Race, race, slow_down_database }
import ./helpers/samples { set_for_limits, set_for_prunes, set_for_subjects_and_marks }
import ./helpers/sending {
  expect_saved, malformed_field, preview_and_send, refusal, refuse_batch, save_batch, save_edit,
  send,
}
import ./helpers/shown { current_revision, field, object_ids }

with main

test "a prune removes the empty groups at any depth, and a second is saved with no change" {
  with_server(() => {
    set_for_prunes()
    reply = save_edit(prune(1), Changes { removed: [4, 5, 8] }, shots: [])
    entry = admin().get("/sets/1/edits/12")
    expect entry.json_at("request") == prune(1) and entry.json_at("report") == reply.body
    _ = save_edit(prune(1), Changes {}, shots: [])
    expect current_revision() == 13
  })
}

test "the whole stage can be pruned" {
  with_server(() => {
    set_for_prunes()
    _ = save_edit(prune(0), Changes { removed: [4, 5, 7, 8] }, shots: [])
    expect object_ids() == [0, 1, 2, 3, 6, 9]
  })
}

test "a prune keeps the object that it names, of any kind, and the groups outside it" {
  with_server(() => {
    set_for_prunes()
    cases: List<(Int, List<Int>)> = [(4, [5]), (3, [8]), (7, []), (6, []), (9, [])]
    (id, removed) = each(cases)
    _ = save_edit(prune(id), Changes { removed }, shots: [])
    expect object_ids().has(id)
  })
}

test "a prune needs an object that exists, and takes based_on" {
  with_server(() => {
    set_for_prunes()
    expect refusal(preview_and_send(prune(99))) == "no_such_object"
    expect malformed_field(`{"op":"prune"}`) == "object"
    for route in ["previews", "edits"] {
      expect refusal(admin().post("/sets/1/{route}?based_on=10", prune(1))) == "stale"
    }

    expect current_revision() == 11
    expect admin().post("/sets/1/edits?based_on=11", prune(1)).status() == 200
  })
}

test "no lock refuses a prune, or keeps the empty groups inside its object" {
  with_server(() => {
    set_for_prunes()
    for id in [2, 3, 5, 9] {
      expect_saved(json.object().put("op", "lock").put("object", id).put("prop", "marks").finish())
    }

    for id in [4, 5] { _ = save_edit(prune(id), Changes {}, shots: []) }
    _ = save_edit(prune(2), Changes { removed: [8] }, shots: [])
    _ = save_edit(prune(1), Changes {}, shots: [])
    _ = save_edit(prune(0), Changes { removed: [7] }, shots: [])
    expect_saved(`{"op":"unlock","object":5}`)
    _ = save_edit(prune(0), Changes { removed: [4, 5] }, shots: [])
  })
}

test "a prune keeps a locked mark and what holds it, until it's unlocked" {
  with_server(() => {
    set_for_subjects_and_marks()
    expect_saved(`{"op":"clear_aim","object":10}`)
    expect_saved(`{"op":"lock","object":9,"prop":"tape"}`)
    _ = save_edit(prune(0), Changes { removed: [5] }, shots: [])
    expect_saved(`{"op":"unlock","object":9}`)
    _ = save_edit(prune(0), Changes { removed: [7, 8, 9] }, shots: [])
  })
}

test "a prune keeps a mark that's aimed at and what holds it, and not what's inside it" {
  with_server(() => {
    set_for_subjects_and_marks()
    if each(false, true) { expect_saved(`{"op":"lock","object":8,"prop":"tape"}`) }
    cases: List<(Int, List<Int>)> = [(0, [5, 9]), (7, [9])]
    (id, removed) = each(cases)
    _ = save_edit(prune(id), Changes { removed }, shots: [])
    expect field(10, "aim.target") == "8"
  })
}

test "a prune keeps the target of a light or a camera that's outside what it prunes" {
  with_server(() => {
    set_for_prunes()
    expect_saved(`{"op":"move","object":4,"to":{"x":30,"turns":1}}`)
    expect_saved(`{"op":"aim","object":9,"target":5,"offset":{"x":7}}`)
    expect_saved(`{"op":"lock","object":9,"prop":"pendant"}`)
    expect_saved(`{"op":"aim","object":6,"target":8,"offset":{"z":700}}`)
    for id in [4, 3] { _ = save_edit(prune(id), Changes {}, shots: []) }
    _ = save_edit(prune(0), Changes { removed: [7] }, shots: [])
    expect field(9, "aim")
      == `{"target":5,"offset":{"x":7,"y":0,"z":0},"on_stage":{"x":993,"y":30,"z":0}}`
    expect field(6, "aim")
      == `{"target":8,"offset":{"x":0,"y":0,"z":700},"on_stage":{"x":1000,"y":200,"z":700}}`
  })
}

test "a group that's locked or aimed at as it's pruned is either kept, or already gone" {
  with_server(() => {
    set_for_prunes()
    marking = each(`{"op":"lock","object":5,"prop":"marks"}`, `{"op":"aim","object":9,"target":5}`)
    slow_down_database()
    Race { first: marked, second: pruned, was_first_late } =
      race(() => send(admin(), marking), () => send(admin(), prune(0)))

    if was_first_late {
      expect refusal(marked) == "no_such_object"
      expect pruned.json_at("changes.removed") == "[4,5,7,8]"
    } else {
      expect marked.status() == 200 and pruned.json_at("changes.removed") == "[7,8]"
    }
  })
}

test "a batch prunes the groups that its earlier steps emptied, and only if it says to" {
  with_server(() => {
    set_for_prunes()
    var steps: List<Str> = [
      `{"op":"add","name":"furniture","kind":"group","as":"furniture"}`,
      `{"op":"reparent","objects":[3,9],"parent":"furniture"}`,
    ]

    var changes = Changes { added: [10], regrouped: [3, 9] }
    if each(true, false) {
      steps.push(`{"op":"prune","object":0}`)
      changes.removed = [1, 2, 4, 5, 7, 8]
    }

    _ = save_batch(steps, changes, shots: [])
    expect field(3, "on_stage") == `{"x":1000,"y":200,"z":0,"turns":1}`
  })
}

test "a step's prune keeps a group that's locked at that point" {
  with_server(() => {
    set_for_prunes()
    (lock, unlock) = (`{"op":"lock","object":5,"prop":"marks"}`, `{"op":"unlock","object":5}`)
    step = `{"op":"prune","object":1}`
    _ = save_batch([lock, step], Changes { removed: [8] }, shots: [])
    _ = save_batch([unlock, step], Changes { removed: [4, 5] }, shots: [])
  })
}

test "a step can prune a label or a copy, and the ids that it removes stay used" {
  with_server(() => {
    set_for_prunes()
    cases: List<(Str, List<Int>)> = [
      (`{"op":"prune","object":"twin"}`, [10, 11, 12, 16]),
      (`{"op":"prune","object":{"copy_of":4,"in":"twin"}}`, [10, 11, 12, 13, 15, 16]),
    ]

    (step, added) = each(cases)
    twin = `{"op":"duplicate","object":1,"at":{"x":5000},"as":"twin"}`
    _ = save_batch([twin, step], Changes { added }, shots: [])
    expect send(admin(), add_group).int_at("created") == 17
  })
}

test "a step can't name a group that was pruned, and a prune can't have a label" {
  with_server(() => {
    set_for_prunes()
    steps = [
      `{"op":"add","name":"g","kind":"group","as":"g"}`,
      `{"op":"prune","object":0}`,
      `{"op":"rename","object":"g","name":"h"}`,
    ]

    _ = refuse_batch(steps, "no_such_object", at: 2)
    expect object_ids() == [0, 1, 2, 3, 4, 5, 6, 7, 8, 9]
    expect malformed_field(batch([`{"op":"prune","object":1,"as":"g"}`])) == "edits[0].as"
  })
}

test "a light's copy keeps its mark from a step's prune, until the copy has gone too" {
  with_server(() => {
    set_for_limits()
    expect_saved(`{"op":"aim","object":4,"target":5}`)
    replacing = [`{"op":"duplicate","object":4}`, `{"op":"delete","object":4}`, prune(0)]
    _ = save_batch(replacing, Changes { added: [6], removed: [4] }, shots: [])
    _ = save_batch([`{"op":"delete","object":6}`, prune(0)], Changes { removed: [5, 6] }, shots: [])
  })
}
