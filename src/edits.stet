// The edits that the crew can ask for. Each goes through `apply`, so its claims cover them all.
import json { Json }
import ./geometry { Point, Pose }
import ./names { Name }
import ./scene { Aim, Copies, Destination, Kind, Object, Scene, reach, stage }

part effects, harms, validity

// An object and its parent may be at opposite ends of the stage, but no further apart.
pub type LocalPose = Pose where it.position().is_within(2 * reach), "is too far from its parent"
pub type Offset = Point where it.is_within(2 * reach), "is too far from its target"

pub data Add { name: Name, kind: Kind, parent: Int = stage, at: LocalPose = Pose {} }
pub data Rename { object: Int, name: Name }
pub data Move { object: Int, to: LocalPose, prop_moved: Bool = false }
pub data Reparent { objects: List<Int>, parent: Int }
pub data Duplicate { object: Int, parent: Int? = none, at: LocalPose? = none }
pub data AimAt { object: Int, target: Int, offset: Offset = Point {} }
pub data Lock { object: Int, prop: Name }
pub data OneObject { object: Int }

pub type Edit =
  | add(Add)
  | rename(Rename)
  | move(Move)
  | reparent(Reparent)
  | duplicate(Duplicate)
  | dissolve(OneObject)
  | delete(OneObject)
  | prune(OneObject)
  | aim(AimAt)
  | clear_aim(OneObject)
  | lock(Lock)
  | unlock(OneObject)

pub Edit is Json { tag = :member("op") }

// The ids that an edit gave out. `id` is the new object's, or that of the outermost of the copies.
pub data NewIds { id: Int? = none, copies: Copies = Map() }

pub spec fn NewIds.is_from(self, first_id: Int) -> Bool {
  (@id else first_id) >= first_id and every _, id in @copies { id >= first_id }
}

pub fn apply(edit scene: Scene, change: Edit) -> NewIds {
  claim succeeds == change.is_valid(old scene)
  claim if succeeds { change.leads(old scene, scene, result) }
  claim if fails { identical(scene, old scene) }

  // An id is never used again, even after its object has gone.
  claim scene.next_id >= (old scene).next_id
  claim every id, _ in scene.objects { (old scene).objects.has(id) or id >= (old scene).next_id }

  // These are about harm, and don't depend on what each edit is meant to do.
  claim change.keeps_locks(old scene, scene)
  claim change.keeps_locked_spots(old scene, scene)
  claim change.keeps_poses(old scene, scene)
  claim change.prunes_only_groups(old scene, scene)
  claim change.prunes_without_reaiming(old scene, scene)
  claim change.keeps_aims(old scene, scene)
  claim aims_at_itself_only_by_repair(old scene, scene)

  match change {
    :add(new) => return NewIds { id: scene.add(new.name, new.kind, new.parent, new.at) }
    :rename(rename) => scene.rename(rename.object, rename.name)
    :move(move) => scene.move(move.object, move.to, move.prop_moved)
    :reparent(reparent) => scene.reparent(reparent.objects, reparent.parent)
    :duplicate(duplicate) => {
      destination = Destination { parent: duplicate.parent, local: duplicate.at }
      copies = scene.duplicate(duplicate.object, destination)
      return NewIds { id: copies[duplicate.object], copies }
    }
    :dissolve(dissolve) => scene.dissolve(dissolve.object)
    :delete(delete) => scene.delete(delete.object)
    :prune(prune) => scene.prune(prune.object)
    :aim(aim) => scene.set_aim(aim.object, Aim { target: aim.target, offset: aim.offset })
    :clear_aim(clear) => scene.set_aim(clear.object, none)
    :lock(lock) => scene.set_prop(lock.object, lock.prop)
    :unlock(unlock) => scene.set_prop(unlock.object, none)
  }

  NewIds {}
}
