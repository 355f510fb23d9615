// Aims, and their repair when a target goes.
import /src/main { with_server }
import ./helpers/samples { set_for_poses }
import ./helpers/sending { refusal, send }
import ./helpers/shown { field }

with main

test "an aim is saved, outlasts its target's regrouping, and can be cleared" {
  with_server(() => {
    ann = set_for_poses()
    _ = send(ann, `{"op":"aim","object":5,"target":3,"offset":{"x":1,"y":2,"z":3}}`)
    _ = send(ann, `{"op":"reparent","objects":[3],"parent":0}`)
    expect field(5, "aim")
      == `{"target":3,"offset":{"x":1,"y":2,"z":3},"on_stage":{"x":964,"y":198,"z":703}}`

    _ = send(ann, `{"op":"clear_aim","object":5}`)
    expect not ann.get("/sets/1").contains("target")
  })
}

test "dissolving and deleting repair the links that are saved, and an id is never used again" {
  with_server(() => {
    ann = set_for_poses()
    _ = send(ann, `{"op":"aim","object":5,"target":1}`)
    _ = send(ann, `{"op":"aim","object":4,"target":3}`)
    expect send(ann, `{"op":"dissolve","object":1}`).status() == 200
    expect field(2, "parent") == "0" and field(2, "local") == `{"x":970,"y":200,"z":0,"turns":2}`
    expect field(5, "aim.target") == "0" and field(5, "aim.on_stage") == `{"x":1000,"y":0,"z":0}`

    expect send(ann, `{"op":"delete","object":2}`).status() == 200
    expect field(4, "aim.on_stage") == `{"x":965,"y":200,"z":700}`
    expect refusal(send(ann, `{"op":"delete","object":3}`)) == "no_such_object"

    _ = send(ann, `{"op":"delete","object":6}`)
    expect send(ann, `{"op":"add","name":"B","kind":"camera"}`).int_at("created") == 7
  })
}

test "a light that loses a target inside it keeps the spot, and goes on carrying it" {
  with_server(() => {
    ann = set_for_poses()
    _ = send(ann, `{"op":"add","name":"flag","kind":"scenery","parent":5,"at":{"x":400}}`)
    _ = send(ann, `{"op":"aim","object":5,"target":7}`)
    expect send(ann, `{"op":"delete","object":7}`).json_at("changes.reaimed") == "[5]"
    expect field(5, "aim")
      == `{"target":5,"offset":{"x":400,"y":0,"z":0},"on_stage":{"x":400,"y":-3000,"z":3000}}`

    _ = send(ann, `{"op":"move","object":5,"to":{"turns":1}}`)
    expect field(5, "aim.on_stage") == `{"x":0,"y":400,"z":0}`
    expect send(ann, `{"op":"duplicate","object":5}`).int_at("created") == 8
    expect field(8, "aim.target") == "8"
    expect refusal(send(ann, `{"op":"aim","object":5,"target":5}`)) == "aims_at_itself"
  })
}
