// The sets that tests begin with. Each is built as the first set, through the routes.
import json
import server/scenarios { TestClient }
import ./crew { admin, hire }
import ./sending { send }
import ./shown { current_revision }

// The edits that add objects come first, so that each object's id is its place in the list.
fn build(artist: TestClient, name: Str, edits: [Str], shots: [Str] = []) {
  expect artist.post("/sets", json.object().put("name", name).finish()).int_at("id") == 1
  for at, change in edits {
    reply = send(artist, change)
    expect reply.status() == 200
    if change.contains(`"op":"add"`) { expect reply.int_at("created") == at + 1 }
  }

  for shot in shots { expect admin().post("/sets/1/shots", shot).status() == 201 }
  expect current_revision() == edits.size + shots.size
}

// Scenery that's turned and nested three deep, at revision 6, with no aims or shots. A booth (1)
// holds a lamp (4), and a table (2) that has a cup (3) on it. Outside the booth are a key light (5)
// and a camera (6). Returns the artist who built it, who is account 2.
pub fn set_for_poses() -> TestClient {
  edits = [
    `{"op":"add","name":"booth","kind":"group","at":{"x":1000,"turns":1}}`,
    `{"op":"add","name":"table","kind":"scenery","parent":1,"at":{"x":200,"y":30,"turns":1}}`,
    `{"op":"add","name":"cup","kind":"scenery","parent":2,"at":{"x":5,"z":700}}`,
    `{"op":"add","name":"lamp","kind":"light","parent":1,"at":{"z":2000}}`,
    `{"op":"add","name":"key","kind":"light","at":{"y":-3000,"z":3000}}`,
    `{"op":"add","name":"A","kind":"camera","at":{"y":-4000,"z":1500}}`,
  ]

  ann = hire("ann", :artist)
  build(ann, "Diner", edits)
  ann
}

// A light with an aim and one without, at revision 9. A booth (1) holds a table (2) and a bulb (6)
// with no aim. Outside it are a key light (3) that's aimed at the table, a camera (4) and a door
// (5). Shot 1 is of the table, and shot 2 is of the door.
pub fn set_for_lights() {
  edits = [
    `{"op":"add","name":"booth","kind":"group","at":{"x":1000}}`,
    `{"op":"add","name":"table","kind":"scenery","parent":1,"at":{"x":200}}`,
    `{"op":"add","name":"key","kind":"light","at":{"z":2000}}`,
    `{"op":"add","name":"A","kind":"camera","at":{"y":-4000}}`,
    `{"op":"add","name":"door","kind":"scenery","at":{"x":-3000}}`,
    `{"op":"add","name":"bulb","kind":"light","parent":1,"at":{"z":1500}}`,
    `{"op":"aim","object":3,"target":2}`,
  ]

  build(admin(), "Booth", edits, shots: [
    `{"name":"table","camera":4,"subjects":[2]}`,
    `{"name":"door","camera":4,"subjects":[5]}`,
  ])
}

// A group whose aims and shot need repairs between a batch's steps, at revision 10. A turned booth
// (1) holds a table (2) and a lamp (6) that's aimed at it. Outside are a key light (3) that's aimed
// at the booth, a camera (4) and a door (5). Shot 1 is of the booth, and shot 2 is of the door.
pub fn set_for_batches() {
  edits = [
    `{"op":"add","name":"booth","kind":"group","at":{"x":1000,"turns":1}}`,
    `{"op":"add","name":"table","kind":"scenery","parent":1,"at":{"x":200}}`,
    `{"op":"add","name":"key","kind":"light","at":{"z":2000}}`,
    `{"op":"add","name":"A","kind":"camera","at":{"y":-4000}}`,
    `{"op":"add","name":"door","kind":"scenery","at":{"x":-3000}}`,
    `{"op":"add","name":"lamp","kind":"light","parent":1,"at":{"z":1500}}`,
    `{"op":"aim","object":3,"target":1}`,
    `{"op":"aim","object":6,"target":2}`,
  ]

  build(admin(), "Booth", edits, shots: [
    `{"name":"booth","camera":4,"subjects":[1]}`,
    `{"name":"door","camera":4,"subjects":[5]}`,
  ])
}

// Empty groups at several depths, at revision 11. In the booth (1) are 4, which holds 5, and 8,
// which is on the table (3). Outside it is 7. The table is in a group (2), a lamp (9) aims at it,
// and shot 1 is of it, through a camera (6).
pub fn set_for_prunes() {
  edits = [
    `{"op":"add","name":"booth","kind":"group","at":{"x":1000,"turns":1}}`,
    `{"op":"add","name":"seating","kind":"group","parent":1}`,
    `{"op":"add","name":"table","kind":"scenery","parent":2,"at":{"x":200}}`,
    `{"op":"add","name":"practicals","kind":"group","parent":1}`,
    `{"op":"add","name":"spares","kind":"group","parent":4}`,
    `{"op":"add","name":"A","kind":"camera","at":{"y":-4000}}`,
    `{"op":"add","name":"extras","kind":"group"}`,
    `{"op":"add","name":"place settings","kind":"group","parent":3}`,
    `{"op":"add","name":"lamp","kind":"light","parent":1,"at":{"z":1500}}`,
    `{"op":"aim","object":9,"target":3}`,
  ]

  build(admin(), "Booth", edits, shots: [`{"name":"table","camera":6,"subjects":[3]}`])
}

// A subject to take things out of, and a mark that's aimed at, at revision 12. Shot 1 is of a booth
// (1), which holds a table (2), and seating (3) that holds a bench (4). Outside it are an empty
// group (5), a camera (6), and a light (10) that aims at the mark (8). The mark is in a group (7),
// and holds another (9).
pub fn set_for_subjects_and_marks() {
  edits = [
    `{"op":"add","name":"booth","kind":"group","at":{"x":1000}}`,
    `{"op":"add","name":"table","kind":"scenery","parent":1,"at":{"x":200}}`,
    `{"op":"add","name":"seating","kind":"group","parent":1}`,
    `{"op":"add","name":"bench","kind":"scenery","parent":3}`,
    `{"op":"add","name":"furniture","kind":"group"}`,
    `{"op":"add","name":"A","kind":"camera","at":{"y":-4000}}`,
    `{"op":"add","name":"marks","kind":"group"}`,
    `{"op":"add","name":"mark","kind":"group","parent":7,"at":{"x":-3000}}`,
    `{"op":"add","name":"spare","kind":"group","parent":8}`,
    `{"op":"add","name":"key","kind":"light","at":{"z":2000}}`,
    `{"op":"aim","object":10,"target":8}`,
  ]

  build(admin(), "Booth", edits, shots: [`{"name":"booth","camera":6,"subjects":[1]}`])
}

// A small set that shows the limits in README.md, at revision 7. A booth (1) holds a table (2).
// Outside it are a camera (3), a key light (4) that's aimed at the booth, and an empty group (5) to
// use as a mark. Shot 1 is of the table.
pub fn set_for_limits() {
  edits = [
    `{"op":"add","name":"booth","kind":"group","at":{"x":1000}}`,
    `{"op":"add","name":"table","kind":"scenery","parent":1,"at":{"x":200}}`,
    `{"op":"add","name":"A","kind":"camera","at":{"y":-4000}}`,
    `{"op":"add","name":"key","kind":"light","at":{"z":2000}}`,
    `{"op":"add","name":"mark","kind":"group","at":{"x":-3000}}`,
    `{"op":"aim","object":4,"target":1}`,
  ]

  build(admin(), "Booth", edits, shots: [`{"name":"table","camera":3,"subjects":[2]}`])
}
