const room = 1
const desk = 2
const lamp = 3
const truck = 4

// A room with a desk, which has a lamp on it, and a truck outside.
fn office() -> Scene {
  var scene = Scene.empty()
  _ = scene.add("room", :group, stage, Pose { x: 1000, turns: 1 })
  _ = scene.add("desk", :scenery, room, Pose { x: 200, y: 30, turns: 1 })
  _ = scene.add("lamp", :light, desk, Pose { x: 5, z: 700 })
  _ = scene.add("truck", :scenery, stage, Pose { y: -4000, turns: 3 })
  scene
}

test "an object stands where its chain of parents puts it" {
  expect office().objects[lamp].pose == Pose { x: 965, y: 200, z: 700, turns: 2 }
}

test "an object needs a parent, and has to be within reach" {
  var scene = office()
  expect scene.add("cup", :scenery, 9, Pose {}) fails :no_such_object(9)
  expect scene.add("moon", :scenery, lamp, Pose { z: reach - 699 }) fails :out_of_reach
  expect scene.add("moon", :scenery, lamp, Pose { z: reach - 700 }) == 5
}

test "rows are restored in any order" {
  rows = Map.of_pairs(office().stored().into_list().reversed())
  expect rows[lamp].local == Pose { x: 5, z: 700 }
  expect Scene.restore(rows, 5).objects == office().objects
}

test "rows with a loop or a missing parent are refused" {
  var rows = office().stored()
  rows[room].parent = each(room, lamp, 9)
  expect Scene.restore(rows, 5) fails Damaged {}
}

test "rows with a dangling aim, a stray id or a shifted stage are refused" {
  var rows = office().stored()
  match each(0..4) {
    0 => rows[lamp].aim = Aim { target: 9 }
    1 => rows[5] = rows[truck]
    2 => rows[stage].local = Pose { turns: 1 }
    else => _ = rows.swap_remove(stage)
  }

  expect Scene.restore(rows, 5) fails Damaged {}
}

test "a move carries what's inside, and nothing else" {
  var scene = office()
  scene.move(desk, Pose { x: 100 })
  expect scene.objects[desk].pose == Pose { x: 1000, y: 100, turns: 1 }
  expect scene.objects[lamp].pose == Pose { x: 1000, y: 105, z: 700, turns: 1 }
  expect [stage, room, truck].all(id => scene.objects[id] == office().objects[id])
}

test "a move can't carry anything out of reach, or shift the stage" {
  var scene = office()
  expect scene.move(room, Pose { z: reach - 699 }) fails :out_of_reach
  expect scene.move(stage, Pose { x: 1 }) fails :stage_is_fixed
  expect scene.objects == office().objects
}

test "a locked object can't be carried, or turned on the spot" {
  var scene = office()
  scene.set_prop(lamp, "practical")
  expect scene.move(each(room, desk), Pose { x: 1 }, prop_moved: each(false, true)) fails :locked(
    lamp
  )

  // The desk turns around the lamp, which would stay in position.
  expect scene.move(desk, Pose { x: 200, y: 40, turns: 3 }) fails :locked(lamp)
}

test "a lock doesn't hold what's inside the object, or refuse a move to the same place" {
  var scene = office()
  scene.set_prop(desk, "real desk")
  scene.move(lamp, Pose { x: 9 })
  scene.move(room, Pose { x: 1000, turns: 1 })
  expect scene.objects[desk].pose == office().objects[desk].pose
}

test "a locked light carries its own target with its prop, unless another locked one aims there" {
  var scene = office()
  flag = scene.add("flag", :scenery, lamp, Pose { x: 40 })
  scene.set_aim(lamp, Aim { target: flag })
  scene.set_prop(lamp, "practical")
  scene.move(lamp, Pose { x: 9 }, prop_moved: true)
  expect scene.move(flag, Pose {}, prop_moved: each(false, true)) fails :locked(lamp)

  key = scene.add("key", :light, truck, Pose {})
  scene.set_aim(key, Aim { target: each(lamp, flag) })
  scene.set_prop(key, "practical")
  expect scene.move(lamp, Pose {}, prop_moved: true) fails :locked(key)
}

test "a locked light's spot is still held once its target has gone" {
  var scene = office()
  key = scene.add("key", :light, truck, Pose {})
  scene.set_aim(key, Aim { target: desk })
  scene.set_prop(key, "stand")
  scene.delete(desk)
  expect scene.move(room, Pose {}) fails :locked(key)

  // The room turns about the spot.
  scene.move(room, Pose { x: 770, y: 170 })
  scene.dissolve(room)
  expect scene.objects[key].aim == Aim { target: stage, offset: Point { x: 970, y: 200 } }
}

test "a move that would both carry a locked object and swing a locked light names the object" {
  var scene = office()
  key = scene.add("key", :light, stage, Pose {})
  cup = scene.add("cup", :scenery, desk, Pose {})
  scene.set_aim(key, Aim { target: desk })
  scene.set_prop(key, "stand")
  scene.set_prop(cup, "real cup")
  expect scene.move(room, Pose {}) fails :locked(cup)
}

test "a new parent changes the relative pose, and not the one on the stage" {
  var scene = office()
  scene.set_prop(lamp, "practical")
  scene.reparent([desk], truck)
  expect scene.stored()[desk].local == Pose { x: -4200, y: 970, turns: 3 }
  expect scene.objects.all((id, object) => object.pose == office().objects[id].pose)
}

test "an object and its child can be regrouped together, even if one is listed twice" {
  var scene = office()
  scene.reparent([lamp, desk, lamp], truck)
  expect scene.objects[lamp].parent == truck and scene.objects[desk].parent == truck
}

test "an object can't go inside itself" {
  var scene = office()
  expect scene.reparent([truck, room], each(room, desk, lamp)) fails :inside_itself
  expect scene.reparent([stage], truck) fails :stage_is_fixed
}

test "an aim follows its target" {
  var scene = office()
  aim = Aim { target: truck, offset: Point { x: 10, z: 900 } }
  scene.set_aim(lamp, aim)
  expect scene.spot(aim) == Point { y: -4010, z: 900 }
  scene.move(truck, Pose { x: 50 })
  expect scene.spot(aim) == Point { x: 60, z: 900 }
}

test "only a light or a camera aims, and at something else that exists" {
  var scene = office()
  expect scene.set_aim(desk, Aim { target: truck }) fails :cannot_aim
  expect scene.set_aim(lamp, Aim { target: lamp }) fails :aims_at_itself
  expect scene.set_aim(lamp, Aim { target: 9 }) fails :no_such_object(9)
}

test "dissolving a group leaves its children in place, even a locked one" {
  var scene = office()
  scene.set_prop(desk, "real desk")
  scene.dissolve(room)
  expect not scene.objects.has(room) and scene.objects[lamp].parent == desk
  expect scene.objects[desk].parent == stage
  expect scene.stored()[desk].local == Pose { x: 970, y: 200, turns: 2 }
  expect scene.dissolve(desk) fails :not_a_group
}

test "nothing that's locked is removed" {
  var scene = office()
  scene.set_prop(lamp, "practical")
  expect scene.delete(each(room, desk, lamp)) fails :locked(lamp)
  scene.set_prop(room, "floor marks")
  expect scene.dissolve(room) fails :locked(room)
  expect scene.delete(stage) fails :stage_is_fixed
  expect scene.dissolve(stage) fails :stage_is_fixed
}

test "an aim at something deleted holds its spot, and follows the nearest survivor" {
  var scene = office()
  key = scene.add("key", :light, truck, Pose {})
  scene.set_aim(key, Aim { target: lamp, offset: Point { z: 50 } })
  scene.delete(desk)
  expect scene.objects.keys().sorted() == [stage, room, truck, key]

  aim = Aim { target: room, offset: Point { x: 200, y: 35, z: 750 } }
  expect scene.objects[key].aim == aim and scene.spot(aim) == Point { x: 965, y: 200, z: 750 }
}

test "a copy aims inside itself where its original does, and otherwise at the same target" {
  var scene = office()
  window = scene.add("window", :light, room, Pose {})
  key = scene.add("key", :light, truck, Pose {})
  scene.set_aim(lamp, Aim { target: room, offset: Point { z: 1 } })
  scene.set_aim(window, Aim { target: truck })
  scene.set_aim(key, Aim { target: desk })

  copies = scene.duplicate(room)
  expect copies == Map.of_pairs([(room, 7), (desk, 8), (lamp, 9), (window, 10)])
  expect scene.objects[9].aim == Aim { target: 7, offset: Point { z: 1 } }
  expect scene.objects[10].aim == Aim { target: truck }
  expect scene.objects[key].aim == Aim { target: desk }
  expect copies.all((original, id) => scene.objects[id].pose == scene.objects[original].pose)
}

test "a locked object can be copied to another place, even inside itself" {
  var scene = office()
  scene.set_prop(lamp, "practical")
  copies = scene.duplicate(desk, Destination { parent: lamp, local: Pose { turns: 2 } })
  expect copies.size == 2 and scene.objects[copies[desk]].parent == lamp
  expect scene.objects[copies[lamp]].pose == Pose { x: 970, y: 200, z: 1400 }
  expect scene.objects[copies[lamp]].prop is none and scene.objects[lamp].prop == "practical"
}

test "a copy has to be within reach, and can't be of the stage" {
  var scene = office()
  expect scene.duplicate(desk, Destination { local: Pose { z: reach - 699 } }) fails :out_of_reach
  expect scene.duplicate(stage) fails :stage_is_fixed
}

test "scenery, a light or a camera fills each group that holds it, even a newer one" {
  var scene = office()
  inner = scene.add("inner", :group, stage, Pose {})
  _ = scene.add("thing", each(Kind.scenery, Kind.light, Kind.camera), inner, Pose {})
  spare = scene.add("spare", :group, inner, Pose {})
  outer = scene.add("outer", :group, stage, Pose {})
  scene.reparent([inner], outer)
  ids = scene.objects.keys()
  scene.prune(stage)
  expect scene.objects.keys() == ids.filter(id => id != spare)
}

test "a prune leaves a bare stage" {
  var scene = Scene.empty()
  scene.prune(stage)
  expect scene.objects.keys() == [stage]
}

test "a prune keeps a light's target, even inside the light" {
  var scene = office()
  mark = scene.add("mark", :group, lamp, Pose { x: 40 })
  scene.set_aim(lamp, Aim { target: mark })
  scene.prune(each(stage, lamp))
  expect scene.objects[lamp].aim == Aim { target: mark } and scene.objects.has(mark)
}
