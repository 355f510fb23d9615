// Runs generated edits on both the program and the model, and compares them after each.
import ./edits { Add, AimAt, Duplicate, Lock, Move, OneObject, Rename, Reparent }
import ./geometry { Point, Pose, Turns }
import ./model { Model }
import ./scene { Aim, Kind, Scene }
import ./shots { Shot }

// Chooses among the objects that exist, and one that doesn't.
type Pick = u8
data Near { x: i8, y: i8, z: i8, turns: Turns }

type Step =
  | add(Kind, Pick, Near)
  | rename(Pick)
  | move(Pick, Near, Bool)
  | reparent(Pick, Pick, Pick)
  | duplicate(Pick, Pick?, Near?)
  | dissolve(Pick)
  | delete(Pick)
  | aim(Pick, Pick, Near)
  | clear_aim(Pick)
  | lock(Pick)
  | unlock(Pick)

type Steps = List<Step> where it.size <= 16

fn Near.pose(self) -> Pose { Pose { x: @x, y: @y, z: @z, turns: @turns } }

fn pick(ids: [Int], choice: Pick) -> Int { ids.get(Int(choice) % (ids.size + 1)) else -1 }

fn Step.edit_of(self, ids: [Int]) -> Edit {
  match self {
    :add(kind, parent, at) =>
      :add(Add { name: "new", kind, parent: pick(ids, parent), at: at.pose() })
    :rename(id) => :rename(Rename { object: pick(ids, id), name: "renamed" })
    :move(id, to, prop_moved) => :move(Move { object: pick(ids, id), to: to.pose(), prop_moved })
    :reparent(a, b, parent) =>
      :reparent(Reparent { objects: [pick(ids, a), pick(ids, b)], parent: pick(ids, parent) })
    :duplicate(id, parent, at) => :duplicate(Duplicate {
      object: pick(ids, id),
      parent: parent.map(choice => pick(ids, choice)),
      at: at.map(near => near.pose()),
    })
    :dissolve(id) => :dissolve(OneObject { object: pick(ids, id) })
    :delete(id) => :delete(OneObject { object: pick(ids, id) })
    :aim(id, target, offset) => :aim(AimAt {
      object: pick(ids, id),
      target: pick(ids, target),
      offset: offset.pose().position(),
    })
    :clear_aim(id) => :clear_aim(OneObject { object: pick(ids, id) })
    :lock(id) => :lock(Lock { object: pick(ids, id), prop: "real" })
    :unlock(id) => :unlock(OneObject { object: pick(ids, id) })
  }
}

// Nested groups that are turned, with aims into them, out of them and at them.
fn dressed_set() -> Contents {
  var scene = Scene.empty()
  layout: List<(Kind, Int)> = [
    (:group, 0),
    (:group, 1),
    (:scenery, 2),
    (:light, 2),
    (:camera, 1),
    (:group, 0),
    (:scenery, 6),
    (:light, 6),
    (:camera, 0),
    (:light, 0),
  ]

  for at, (kind, parent) in layout {
    _ = scene.add("old", kind, parent, Pose { x: 100 * at, y: 7 - at, z: at, turns: (at + 1) % 4 })
  }

  for (id, target) in [(4, 3), (5, 7), (8, 2), (9, 2), (10, 6)] {
    scene.set_aim(id, Aim { target, offset: Point { x: id } })
  }

  shots = Map.of_pairs([
    (1, Shot { name: "a", camera: 5, subjects: Set() }),
    (2, Shot { name: "b", camera: 9, subjects: Set.of([6]) }),
    (3, Shot { name: "c", camera: 5, subjects: Set.of([1, 10]) }),
  ])

  Contents { scene, shots, next_shot_id: 4 }
}

test "edits agree with the model" (steps: Steps) {
  var contents = dressed_set()
  var model = Model {
    rows: contents.scene.stored(),
    shots: contents.shots,
    next_id: contents.scene.next_id,
  }

  for step in steps {
    change = step.edit_of(model.ids())
    next = model.after(change) else {
      expect work_out(contents, 0, change) fails error.Error { status: 409, .. }
      continue
    }

    (after, report) = work_out(contents, 0, change)
    expect after.scene.stored() == next.rows and after.shots == next.shots
    expect after.scene.objects.all((id, object) => object.pose == next.pose(id))

    expected = model.shots.filter_map((id, _) => {
      causes = model.causes(next, id)
      if causes.is_empty() { return none }
      AffectedShot { id, cause_count: causes.size, causes: copy causes.first_items(10) }
    })

    expect report.shots == expected

    // The server starts each edit from the stored rows.
    contents = Contents { ..after, scene: Scene.restore(next.rows, after.scene.next_id) }
    model = next
  }
}
