// The edits that the crew can ask for. Each goes through `apply`, so its claims cover them all.
import json { Json }
import ./geometry { Point, Pose }
import ./names { Name }
import ./scene { Aim, Copies, Destination, Kind, Object, Scene, reach, stage }

part effects, validity

// An object and its parent may be at opposite ends of the stage, but no further apart.
type LocalPose = Pose where it.position().is_within(2 * reach), "is too far from its parent"
type Offset = Point where it.is_within(2 * reach), "is too far from its target"

pub data Add { name: Name, kind: Kind, parent: Int = stage, at: LocalPose = Pose {} }
pub data Rename { object: Int, name: Name }
pub data Move { object: Int, to: LocalPose, prop_moved: Bool = false }
pub data Reparent { objects: List<Int>, parent: Int }
pub data Duplicate { object: Int, parent: Int? = none, at: LocalPose? = none }
pub data AimAt { object: Int, target: Int, offset: Offset = Point {} }
pub data Lock { object: Int, prop: Name }
pub data OneObject { object: Int }

pub type Edit =
  | add(Add)
  | rename(Rename)
  | move(Move)
  | reparent(Reparent)
  | duplicate(Duplicate)
  | dissolve(OneObject)
  | delete(OneObject)
  | aim(AimAt)
  | clear_aim(OneObject)
  | lock(Lock)
  | unlock(OneObject)

pub Edit is Json { tag = :member("op") }

spec fn Edit.sets_aim_of(self, id: Int) -> Bool {
  (self is :aim(aim) and aim.object == id) or (self is :clear_aim(clear) and clear.object == id)
}

// What an edit made. `id` is the new object, or the outermost of the copies.
pub data Created { id: Int? = none, copies: Copies = Map() }

pub fn apply(edit scene: Scene, change: Edit) -> Created {
  claim succeeds == change.is_valid(old scene)
  claim if succeeds { change.leads(old scene, scene, result) }
  claim if fails { identical(scene, old scene) }

  // An id is never used again, even after its object has gone.
  claim scene.next_id >= (old scene).next_id
  claim every id, _ in scene.objects { (old scene).objects.has(id) or id >= (old scene).next_id }

  // The rest are about harm, and don't depend on what each edit is meant to do.

  // A locked object stays where it is, unless the edit names it and says that its prop has moved.
  claim every id, was in (old scene).objects {
    if was.prop is not none {
      scene.objects.get(id) is some(now)
        and (now.pose == was.pose
          or (change is :move(move) and move.object == id and move.prop_moved))
    }
  }

  // A lock only changes by an edit that's for just that.
  claim every id, was in (old scene).objects {
    if scene.objects.get(id) is some(now) and now.prop != was.prop {
      (change is :lock(lock) and lock.object == id)
        or (change is :unlock(unlock) and unlock.object == id)
    }
  }

  // Only a move changes where anything stands or faces.
  claim every id, was in (old scene).objects {
    if scene.objects.get(id) is some(now) { now.pose == was.pose or change is :move(_) }
  }

  // An aim keeps its target while that exists, and after that the same spot on the stage.
  claim every id, was in (old scene).objects {
    if was.aim is some(aimed)
        and scene.objects.get(id) is some(now)
        and not change.sets_aim_of(id) {
      now.aim is some(aim)
        and if scene.objects.has(aimed.target) {
          aim == aimed
        } else {
          scene.is_same_spot(aim, old scene, aimed)
        }
    }
  }

  // An object that aims at nothing doesn't start to by itself.
  claim every id, was in (old scene).objects {
    if was.aim is none and scene.objects.get(id) is some(now) {
      now.aim is none or change.sets_aim_of(id)
    }
  }

  // An object comes to aim at itself only by losing a target that was inside it.
  claim every id, was in (old scene).objects {
    if scene.objects.get(id) is some(now) and now.aim is some(aim) and aim.target == id {
      was.aim is some(aimed)
        and (aimed.target == id
          or (not scene.objects.has(aimed.target) and (old scene).is_within(aimed.target, [id])))
    }
  }

  match change {
    :add(new) => return Created { id: scene.add(new.name, new.kind, new.parent, new.at) }
    :rename(rename) => scene.rename(rename.object, rename.name)
    :move(move) => scene.move(move.object, move.to, move.prop_moved)
    :reparent(reparent) => scene.reparent(reparent.objects, reparent.parent)
    :duplicate(duplicate) => {
      destination = Destination { parent: duplicate.parent, local: duplicate.at }
      copies = scene.duplicate(duplicate.object, destination)
      return Created { id: copies[duplicate.object], copies }
    }
    :dissolve(dissolve) => scene.dissolve(dissolve.object)
    :delete(delete) => scene.delete(delete.object)
    :aim(aim) => scene.set_aim(aim.object, Aim { target: aim.target, offset: aim.offset })
    :clear_aim(clear) => scene.set_aim(clear.object, none)
    :lock(lock) => scene.set_prop(lock.object, lock.prop)
    :unlock(unlock) => scene.set_prop(unlock.object, none)
  }

  Created {}
}
