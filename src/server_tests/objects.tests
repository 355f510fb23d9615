// Adding, moving, regrouping and duplicating objects.
import server/test_db
import /src/main { with_server }
import ./helpers/crew { admin }
import ./helpers/races { send_at_once }
import ./helpers/samples { set_for_poses }
import ./helpers/sending { refusal, send }
import ./helpers/shown { field }

with main

test "an object is stored relative to its parent, and shown on the stage too" {
  with_server(() => {
    _ = set_for_poses()
    expect field(3, "local") == `{"x":5,"y":0,"z":700,"turns":0}`
    expect field(3, "on_stage") == `{"x":965,"y":200,"z":700,"turns":2}`
    expect test_db.rows("select parent_id, x, y, z from object where id = 3")
      == [["2", "5", "0", "700"]]
  })
}

test "a pose is whole millimeters and quarter turns, within reach" {
  with_server(() => {
    ann = set_for_poses()
    for at in [
      `{"x":1.5}`,
      `{"turns":4}`,
      `{"turns":-1}`,
      `{"y":-9223372036854775808}`,
      `{"w":1}`,
    ] {
      expect send(ann, `{"op":"add","name":"a","kind":"group","at":` + at + "}").status() == 400
    }

    far = send(ann, `{"op":"add","name":"a","kind":"group","at":{"x":1000000001}}`)
    expect refusal(far) == "out_of_reach"
  })
}

test "a set loads with a parent and its child at opposite corners of the stage" {
  with_server(() => {
    ann = set_for_poses()
    corner = `{"x":1000000000,"y":-1000000000,"z":1000000000,"turns":3}`
    opposite = `{"x":-1000000000,"y":1000000000,"z":-1000000000,"turns":0}`
    _ = send(ann, `{"op":"move","object":5,"to":` + corner + "}")
    _ = send(ann, `{"op":"move","object":6,"to":` + opposite + "}")
    _ = send(ann, `{"op":"reparent","objects":[6],"parent":5}`)
    expect field(6, "local") == `{"x":-2000000000,"y":-2000000000,"z":-2000000000,"turns":1}`
    expect field(5, "on_stage") == corner and field(6, "on_stage") == opposite
  })
}

test "a refusal says why" {
  with_server(() => {
    ann = set_for_poses()
    for (change, code) in [
      (`{"op":"rename","object":9,"name":"a"}`, "no_such_object"),
      (`{"op":"lock","object":0,"prop":"floor"}`, "stage_is_fixed"),
      (`{"op":"reparent","objects":[1],"parent":3}`, "inside_itself"),
      (`{"op":"dissolve","object":2}`, "not_a_group"),
      (`{"op":"aim","object":2,"target":3}`, "cannot_aim"),
      (`{"op":"duplicate","object":2,"at":{"z":999999301}}`, "out_of_reach"),
    ] {
      expect refusal(send(ann, change)) == code
    }
  })
}

test "a move and a new name are saved" {
  with_server(() => {
    ann = set_for_poses()
    expect send(ann, `{"op":"move","object":1,"to":{"x":-500}}`).status() == 200
    expect send(ann, `{"op":"rename","object":3,"name":"mug"}`).status() == 200
    expect field(3, "local") == `{"x":5,"y":0,"z":700,"turns":0}`
    expect field(3, "on_stage") == `{"x":-300,"y":35,"z":700,"turns":1}`
    expect field(3, "name") == `"mug"`
  })
}

test "an object that changes parent stays in place, and then follows the new one" {
  with_server(() => {
    ann = set_for_poses()
    expect send(ann, `{"op":"reparent","objects":[3],"parent":5}`).status() == 200
    expect field(3, "on_stage") == `{"x":965,"y":200,"z":700,"turns":2}`
    expect field(3, "local") == `{"x":965,"y":3200,"z":-2300,"turns":2}`

    _ = send(ann, `{"op":"move","object":1,"to":{}}`)
    _ = send(ann, `{"op":"move","object":5,"to":{"y":-3000,"z":3100}}`)
    expect field(3, "on_stage") == `{"x":965,"y":200,"z":800,"turns":2}`
  })
}

test "two artists can't make a loop between them" {
  with_server(() => {
    _ = set_for_poses()
    statuses = send_at_once([
      `{"op":"reparent","objects":[1],"parent":5}`,
      `{"op":"reparent","objects":[5],"parent":3}`,
    ])
    expect statuses == [200, 409] and admin().get("/sets/1").status() == 200
  })
}

test "a duplicate is saved with its links repaired" {
  with_server(() => {
    ann = set_for_poses()
    _ = send(ann, `{"op":"aim","object":4,"target":3}`)
    reply = send(ann, `{"op":"duplicate","object":1,"at":{"x":5000}}`)
    expect reply.int_at("created") == 7 and reply.json_at("copies.3") == `{"original":4,"id":10}`
    expect field(10, "aim.target") == "9" and field(4, "aim.target") == "3"
    expect field(9, "on_stage") == `{"x":5200,"y":35,"z":700,"turns":1}`
  })
}

test "duplicates that arrive together get different ids" {
  with_server(() => {
    _ = set_for_poses()
    change = `{"op":"duplicate","object":1}`
    expect send_at_once([change, change, change]) == [200, 200, 200]
    expect admin().get("/sets/1").int_at("objects.size") == 7 + 3 * 4
  })
}
