// Objects that are locked to real props, and the spots that they aim at.
import server/scenarios { set_peer }
import /src/bodies { add_group }
import /src/changes { Changes }
import /src/main { with_server }
import ./helpers/crew { admin }
import ./helpers/races { Race, race, send_at_once }
import ./helpers/samples { set_for_batches, set_for_lights, set_for_limits, set_for_poses }
import ./helpers/sending {
  causes_in, expect_saved, preview_and_send, refusal, refuse_batch, save_batch, send,
}
import ./helpers/shown { current_revision, field }

with main

fn expect_locked(change: Str, by: Int) {
  before = admin().get("/sets/1").body
  reply = preview_and_send(change)
  expect refusal(reply) == "locked" and reply.text_at("error").starts_with("object {by} ")
  expect admin().get("/sets/1").body == before
}

test "a locked object only moves with its prop, or once it's unlocked" {
  with_server(() => {
    ann = set_for_poses()
    expect send(ann, `{"op":"lock","object":2,"prop":"real table"}`).status() == 200
    expect field(2, "locked_to") == `"real table"`
    expect refusal(send(ann, `{"op":"move","object":1,"to":{}}`)) == "locked"
    expect refusal(send(ann, `{"op":"move","object":2,"to":{}}`)) == "locked"
    expect field(2, "on_stage") == `{"x":970,"y":200,"z":0,"turns":2}`

    expect send(ann, `{"op":"move","object":2,"to":{},"prop_moved":true}`).status() == 200
    expect field(2, "on_stage") == `{"x":1000,"y":0,"z":0,"turns":1}`

    expect send(ann, `{"op":"unlock","object":2}`).status() == 200
    expect send(ann, `{"op":"move","object":1,"to":{}}`).status() == 200
  })
}

test "an object can't be locked to another prop until it's unlocked" {
  with_server(() => {
    set_for_lights()
    expect_saved(`{"op":"lock","object":2,"prop":"oak table"}`)
    expect_locked(`{"op":"lock","object":2,"prop":"bar"}`, by: 2)
    expect_locked(`{"op":"lock","object":2,"prop":"Oak table"}`, by: 2)
    expect field(2, "locked_to") == `"oak table"`

    expect_saved(`{"op":"lock","object":2,"prop":"oak table"}`)
    expect_saved(`{"op":"lock","object":5,"prop":"oak table"}`)
    expect_saved(`{"op":"unlock","object":2}`)
    expect_saved(`{"op":"lock","object":2,"prop":"bar"}`)
    expect field(2, "locked_to") == `"bar"`
  })
}

test "a locked light's target can't be moved, even with its own prop" {
  with_server(() => {
    set_for_lights()
    expect_saved(`{"op":"lock","object":3,"prop":"stand"}`)
    expect_locked(`{"op":"move","object":1,"to":{"x":6000}}`, by: 3)
    expect current_revision() == 10

    move_table = `{"op":"move","object":2,"to":{"x":900},"prop_moved":true}`
    expect_saved(`{"op":"lock","object":2,"prop":"oak table"}`)
    expect_locked(move_table, by: 3)
    expect_saved(`{"op":"aim","object":3,"target":5}`)
    moved = preview_and_send(move_table)
    expect moved.json_at("changes.moved") == "[2]" and moved.json_at("changes.reaimed") == "[]"
  })
}

test "a locked light's target can be turned about the spot, regrouped and deleted" {
  with_server(() => {
    set_for_lights()
    expect_saved(`{"op":"lock","object":3,"prop":"stand"}`)
    turned = preview_and_send(`{"op":"move","object":2,"to":{"x":200,"turns":1}}`)
    expect turned.json_at("changes.moved") == "[2]" and turned.json_at("changes.reaimed") == "[]"

    expect_saved(`{"op":"reparent","objects":[2],"parent":0}`)
    expect preview_and_send(`{"op":"delete","object":2}`).json_at("changes.reaimed") == "[3]"
    expect field(3, "aim.target") == "0" and field(3, "aim.offset") == `{"x":1200,"y":0,"z":0}`
  })
}

test "a locked camera holds a spot that's offset from its target, until its aim is cleared" {
  with_server(() => {
    set_for_lights()
    expect_saved(`{"op":"aim","object":4,"target":5,"offset":{"x":100}}`)
    expect_saved(`{"op":"lock","object":4,"prop":"dolly"}`)
    turn_door = `{"op":"move","object":5,"to":{"x":-3000,"turns":1}}`
    expect_locked(turn_door, by: 4)

    expect_saved(`{"op":"move","object":4,"to":{"y":-5000},"prop_moved":true}`)
    expect_saved(`{"op":"clear_aim","object":4}`)
    expect_saved(turn_door)
  })
}

test "a step can't break a lock that a later one would mend, but may follow an unlock" {
  with_server(() => {
    set_for_batches()
    lock = `{"op":"lock","object":2,"prop":"oak table"}`
    away = `{"op":"move","object":1,"to":{"x":6000,"turns":1}}`
    back = `{"op":"move","object":1,"to":{"x":1000,"turns":1}}`
    expect_saved(lock)
    expect refuse_batch([add_group, away, back], "locked", at: 1).contains("object 2 ")
    expect current_revision() == 11

    _ = save_batch(
      [`{"op":"unlock","object":2}`, away, lock],
      Changes { moved: [1, 2, 6], reaimed: [3, 6] },
      shots: [1],
    )

    expect send(admin(), add_group).int_at("created") == 7
  })
}

test "a lock and a delete that arrive together can't both succeed" {
  with_server(() => {
    _ = set_for_poses()
    expect send_at_once([
      `{"op":"lock","object":3,"prop":"real cup"}`,
      `{"op":"delete","object":1}`,
    ]) == [200, 409]
  })
}

test "two artists can't both lock an object to their own props" {
  with_server(() => {
    _ = set_for_poses()
    expect send_at_once([
      `{"op":"lock","object":2,"prop":"oak table"}`,
      `{"op":"lock","object":2,"prop":"bar"}`,
    ]) == [200, 409]
  })
}

test "a light that's locked as its target is moved stays on the spot that it was locked on" {
  with_server(() => {
    set_for_lights()
    set_peer("sql", :slow(20ms))
    Race { first: locked, second: moved, .. } = race(
      () => send(admin(), `{"op":"lock","object":3,"prop":"stand"}`),
      () => send(admin(), `{"op":"move","object":1,"to":{"x":6000}}`),
    )

    if locked.int_at("based_on") == 9 {
      expect refusal(moved) == "locked" and field(3, "aim.on_stage.x") == "1200"
    } else {
      expect moved.int_at("based_on") == 9 and field(3, "aim.on_stage.x") == "6200"
    }
  })
}

test "nested objects on one prop move in a batch that unlocks the inner one" {
  with_server(() => {
    set_for_limits()
    lock_inner = `{"op":"lock","object":2,"prop":"car"}`
    move_outer = `{"op":"move","object":1,"to":{"x":2000},"prop_moved":true}`
    expect_saved(`{"op":"lock","object":1,"prop":"car"}`)
    expect_saved(lock_inner)
    expect_locked(move_outer, by: 2)

    steps = [`{"op":"unlock","object":2}`, move_outer, lock_inner]
    reply = save_batch(steps, Changes { moved: [1, 2], reaimed: [4] }, shots: [1])
    expect causes_in(reply) == [(1, 2, :moved), (1, 4, :reaimed)]
    expect field(2, "on_stage.x") == "2200"
    expect field(1, "locked_to") == `"car"` and field(2, "locked_to") == `"car"`
  })
}
