// The nested objects of one set, and the ways to change them.
//
// An object is stored relative to its parent, but in memory it has its pose on the stage. So an
// edit that regroups objects doesn't touch a pose, and `stored` works out the new relative ones.
import json { Json }
import sql
import ./geometry { Point, Pose, is_carried }

part aiming, duplicating, moving, nesting, pruning, regrouping, relative_form, removing

// The stage is an object too, which holds all the others. It's its own parent, and never changes.
pub const stage = 0

// How far from the stage's origin an object may stand along each axis, in millimeters.
pub const reach = 1_000_000_000

pub table Kind | can_aim: Bool {
  group        | false
  scenery      | false
  light        | true
  camera       | true
}

pub Kind is Json
pub Kind is sql.Row

pub data Object {
  name: Text,
  kind: Kind,
  parent: Int,
  pose: Pose,          // on the stage
  rank: Size,          // It's above its parent's, so sorting by it puts parents first.
  prop: Text? = none,  // The real prop that it's locked to.
  aim: Aim? = none,
}

pub type Scene { pub readonly objects: Map<Int, Object>, pub readonly next_id: Int }
  claim @objects.get(stage) is some(root) and root.parent == stage and root.pose == Pose {}
  claim every id, _ in @objects { stage <= id < @next_id }

  // Ranks fall along a chain of parents, so it can't loop, and has to end at the stage.
  claim every id, object in @objects {
    @objects.get(object.parent) is some(parent) and (id == stage or parent.rank < object.rank)
  }

  // Nothing aims at an object that's gone.
  claim every _, object in @objects {
    if object.aim is some(aim) { @objects.has(aim.target) }
  }

pub type Refusal =
  | no_such_object(Int)
  | stage_is_fixed
  | out_of_reach
  | locked(Int)
  | inside_itself
  | cannot_aim
  | aims_at_itself
  | not_a_group

fn bare_stage() -> Object {
  Object { name: "stage", kind: :group, parent: stage, pose: Pose {}, rank: 0 }
}

pub fn Scene.empty() -> Scene {
  var objects = Map<Int, Object>()
  objects[stage] = bare_stage()
  Scene { objects, next_id: stage + 1 }
}

pub fn Scene.find(self, id: Int) -> read Object {
  @objects.get(id) else fail Refusal.no_such_object(id)
}

pub spec fn Scene.can_edit(self, id: Int) -> Bool { id != stage and @objects.has(id) }

spec fn is_in_reach(pose: Pose) -> Bool {
  -reach <= pose.x <= reach and -reach <= pose.y <= reach and -reach <= pose.z <= reach
}

fn Scene.find_editable(self, id: Int) -> read Object {
  if id == stage { fail Refusal.stage_is_fixed }
  @find(id)
}

// Returns an object's pose relative to its parent.
pub fn Scene.local_pose(self, object: Object) -> Pose {
  @objects[object.parent].pose.relative(object.pose)
}

// True if no object that's in `before` has gone or changed.
pub spec fn Scene.extends(self, before: Scene) -> Bool {
  every id, object in before.objects { @objects.get(id) == object }
}

// True if this is `before`, but with `object` under that id.
pub spec fn Scene.has_replaced(self, before: Scene, id: Int, object: Object) -> Bool {
  every other: Int {
    @objects.get(other) == if other == id { some(object) } else { before.objects.get(other) }
  }
}

// True if this is `before` with one more object, which stands at `local` relative to its parent.
pub spec fn Scene.has_added(
  self,
  before: Scene,
  id: Int,
  name: Text,
  kind: Kind,
  parent: Int,
  local: Pose,
) -> Bool {
  not before.objects.has(id)
    and @objects.get(id) is some(new)
    and new == Object { name, kind, parent, pose: new.pose, rank: new.rank }
    and @stands_at(id, local)
    and @has_replaced(before, id, new)
}

// True if an object has this pose relative to its parent.
spec fn Scene.stands_at(self, id: Int, local: Pose) -> Bool {
  @objects.get(id) is some(object) and object.pose == @objects[object.parent].pose.compose(local)
}

pub spec fn Scene.can_add(self, parent: Int, local: Pose) -> Bool {
  @objects.get(parent) is some(holder) and is_in_reach(holder.pose.compose(local))
}

// Returns the new object's id.
pub fn Scene.add(edit self, name: Text, kind: Kind, parent: Int, local: Pose) -> Int {
  claim succeeds == (old self).can_add(parent, local)
  claim @extends(old self)
  claim if succeeds { @has_added(old self, result, name, kind, parent, local) }

  holder = @find(parent)
  pose = holder.pose.compose(local)
  if not pose.position().is_within(reach) { fail Refusal.out_of_reach }

  id = @next_id
  @objects[id] = Object { name, kind, parent, pose, rank: holder.rank + 1 }
  @next_id += 1
  id
}

pub fn Scene.rename(edit self, id: Int, name: Str) {
  _ = @find_editable(id)
  @objects[id].name = name
}

pub spec fn Scene.can_lock(self, id: Int, prop: Text) -> Bool {
  @can_edit(id) and (@objects[id].prop is none or @objects[id].prop == prop)
}

// Locks an object to a real prop where it now stands, or unlocks it if `prop` is none.
pub fn Scene.set_prop(edit self, id: Int, take prop: Text?) {
  held = @find_editable(id).prop
  if held is not none and prop is not none and prop != held { fail Refusal.locked(id) }
  @objects[id].prop = prop
}
