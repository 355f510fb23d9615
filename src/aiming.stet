// The links from lights and cameras to what they aim at.
part of scene

// A spot that's fixed to the target, and so follows it.
pub data Aim { target: Int, offset: Point = Point {} }

// Returns where on the stage an aim points.
pub fn Scene.spot(self, aim: Aim) -> Point { @objects[aim.target].pose.point_at(aim.offset) }

// True if `aim` points at the spot that `aimed` did in `before`.
pub spec fn Scene.is_same_spot(self, aim: Aim, before: Scene, aimed: Aim) -> Bool {
  @objects.get(aim.target) is some(target)
    and before.objects.get(aimed.target) is some(earlier)
    and is_same_point(target.pose, aim.offset, earlier.pose, aimed.offset)
}

spec fn is_same_point(frame: Pose, offset: Point, other_frame: Pose, other_offset: Point) -> Bool {
  opaque

  frame.exact_point_at(offset) == other_frame.exact_point_at(other_offset)
}

pub spec fn Scene.can_aim(self, id: Int) -> Bool {
  @can_edit(id) and @objects[id].kind is :light | :camera
}

// Aims a light or a camera, or clears its aim.
pub fn Scene.set_aim(edit self, id: Int, aim: Aim?) {
  claim if succeeds { @objects[id].aim == aim }

  if not @find_editable(id).kind.can_aim { fail Refusal.cannot_aim }
  if aim is some(link) {
    _ = @find(link.target)
    if link.target == id { fail Refusal.aims_at_itself }
  }

  @objects[id].aim = aim
}
