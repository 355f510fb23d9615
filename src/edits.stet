// The edits that the crew can ask for. Each goes through `apply`, so its claims cover them all.
import json { Json }
import ./geometry { Pose }
import ./names { Name }
import ./scene { Kind, Scene, reach, stage }

// An object and its parent may be at opposite ends of the stage, but no further apart.
type LocalPose = Pose where it.is_within(2 * reach), "is too far from its parent"

pub data Add { name: Name, kind: Kind, parent: Int = stage, at: LocalPose = Pose {} }
pub data Rename { object: Int, name: Name }
pub data Move { object: Int, to: LocalPose }

pub type Edit = add(Add) | rename(Rename) | move(Move)
pub Edit is Json { tag = :member("op") }

// What an edit made. `id` is the new object, if there's one.
pub data Created { id: Int? = none }

pub fn apply(edit scene: Scene, change: Edit) -> Created {
  match change {
    :add(new) => return Created { id: scene.add(new.name, new.kind, new.parent, new.at) }
    :rename(rename) => scene.rename(rename.object, rename.name)
    :move(move) => scene.move(move.object, move.to)
  }

  Created {}
}
