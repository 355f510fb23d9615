import ./edits { Edit, OneObject }
import ./geometry { Pose }
import ./scene { Aim, Kind, stage }
import ./shot_repair
import ./shots { Shot }

const table_top = 2
const cup = 3
const street = 5
const car = 6
const key_light = 7
const camera_a = 8
const camera_b = 9

// Shot 1 is through camera A, which aims at the table. Shot 2 is of the street, through camera B.
// The key light aims at the booth, which holds the table.
fn set_with_two_shots() -> (Scene, Shots) {
  var scene = Scene.empty()
  for change in [
    `{"op":"add","name":"booth","kind":"group"}`,
    `{"op":"add","name":"table","kind":"scenery","parent":1}`,
    `{"op":"add","name":"cup","kind":"scenery","parent":2}`,
    `{"op":"add","name":"bench","kind":"scenery","parent":1}`,
    `{"op":"add","name":"street","kind":"group"}`,
    `{"op":"add","name":"car","kind":"scenery","parent":5}`,
    `{"op":"add","name":"key","kind":"light"}`,
    `{"op":"add","name":"A","kind":"camera","parent":5}`,
    `{"op":"add","name":"B","kind":"camera"}`,
    `{"op":"aim","object":7,"target":1}`,
    `{"op":"aim","object":8,"target":2}`,
  ] {
    _ = edits.apply(edit scene, json.decode<Edit>(change))
  }

  close = Shot { name: "close", camera: camera_a, subjects: Set() }
  outside = Shot { name: "outside", camera: camera_b, subjects: Set.of([street]) }
  (scene, Map.of_pairs([(1, close), (2, outside)]))
}

fn affected_by(change: Str) -> List<AffectedShot> {
  (before, planned) = set_with_two_shots()
  var after = copy before
  asked = json.decode<Edit>(change)
  _ = edits.apply(edit after, asked)
  repaired = shot_repair.repaired(planned, asked, before, after)
  affected_shots(
    Side { scene: before, shots: planned },
    Side { scene: after, shots: repaired },
    changes.between(before, after),
  )
}

// Returns each cause as its shot, its object and its reason.
pub fn list_causes(affected: [AffectedShot]) -> List<(Int, Int, Reason)> {
  affected.flat_map(shot => shot.causes.map(cause => (shot.id, cause.object, cause.reason)))
}

fn traced_causes(change: Str) -> List<(Int, Int, Reason)> { list_causes(affected_by(change)) }

test "a move affects the shots of whatever it carries" {
  expect traced_causes(`{"op":"move","object":3,"to":{"x":1}}`) == [(1, cup, :moved)]
  expect traced_causes(`{"op":"move","object":1,"to":{"x":1}}`)
    == [(1, table_top, :moved), (1, cup, :moved), (1, key_light, :reaimed), (1, camera_a, :reaimed)]
  expect traced_causes(`{"op":"move","object":5,"to":{"turns":1}}`)
    == [(1, camera_a, :moved), (2, street, :moved), (2, car, :moved)]
}

test "a light affects the shots of what it's aimed at" {
  expect traced_causes(`{"op":"move","object":7,"to":{"x":1}}`) == [(1, key_light, :moved)]
  expect traced_causes(`{"op":"duplicate","object":7}`) == [(1, 10, :entered)]
  expect traced_causes(`{"op":"aim","object":7,"target":4}`) == [(1, key_light, :left)]
}

test "a light with no aim counts as one aimed at the stage does, and a camera with none doesn't" {
  (before, _) = set_with_two_shots()
  planned = Map.of_pairs([
    (1, Shot { name: "only a camera", camera: camera_b, subjects: Set() }),
    (2, Shot { name: "only a subject", camera: none, subjects: Set.of([car]) }),
    (3, Shot { name: "nothing left", camera: none, subjects: Set() }),
  ])

  kind = each(Kind.light, Kind.camera)
  var after = copy before
  id = after.add("new", kind, cup, Pose {})
  if kind == :light and each(false, true) { after.set_aim(id, Aim { target: stage }) }
  affected = affected_shots(
    Side { scene: before, shots: planned },
    Side { scene: after, shots: planned },
    changes.between(before, after),
  )

  expect affected.map(shot => shot.id) == if kind == :light { [1, 2] } else { [] }
}

test "regrouping affects a shot that gains or loses an object" {
  expect traced_causes(`{"op":"reparent","objects":[3],"parent":6}`)
    == [(1, cup, :left), (2, cup, :entered)]
}

test "a shot is affected when something that it names is removed" {
  expect traced_causes(`{"op":"delete","object":9}`) == [(2, camera_b, :left)]
  expect traced_causes(`{"op":"dissolve","object":5}`).has((2, street, :left))
}

test "an edit that a shot can't see doesn't affect it" {
  change = each(
    `{"op":"move","object":4,"to":{"x":1}}`,
    `{"op":"move","object":3,"to":{}}`,
    `{"op":"reparent","objects":[4],"parent":0}`,
    `{"op":"add","name":"empty","kind":"group","parent":2}`,
    `{"op":"add","name":"C","kind":"camera","parent":5}`,
    `{"op":"rename","object":3,"name":"mug"}`,
    `{"op":"lock","object":3,"prop":"real cup"}`,
  )

  expect affected_by(change).is_empty()
}

test "shots are told apart across bundles" {
  (before, _) = set_with_two_shots()
  var after = copy before
  change = Edit.delete(OneObject { object: car })
  _ = edits.apply(edit after, change)
  planned = Map.of(List.filled_by(200, id => id), id => {
    subjects = Set.of([if id % 3 == 0 { car } else { cup }])
    (id, Shot { name: "take", camera: camera_b, subjects })
  })

  repaired = shot_repair.repaired(planned, change, before, after)
  affected = affected_shots(
    Side { scene: before, shots: planned },
    Side { scene: after, shots: repaired },
    changes.between(before, after),
  )

  expect affected.map(shot => shot.id) == planned.keys().filter(id => id % 3 == 0)
}
