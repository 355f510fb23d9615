// What a shot depends on, in the plainest terms. The code that finds it is proved against these.
part of tracing

spec fn names(shot: Shot, id: Int) -> Bool { shot.camera == id or shot.subjects.has(id) }

spec fn looks_at(scene: Scene, shot: Shot, id: Int) -> Bool {
  shot.camera is some(camera)
    and scene.objects.get(camera) is some(object)
    and object.aim is some(aim)
    and aim.target == id
}

// A shot covers its camera, its subjects, its camera's target, and all that's inside those.
spec fn covers(scene: Scene, shot: Shot, id: Int) -> Bool {
  decreases scene.objects.get(id)?.rank else 0

  object = scene.objects.get(id) else return false
  names(shot, id)
    or looks_at(scene, shot, id)
    or (id != stage and covers(scene, shot, object.parent))
}

// True if the shot covers this object, or anything inside it.
spec fn holds_covered(scene: Scene, shot: Shot, id: Int) -> Bool {
  opaque

  any inner, _ in scene.objects { covers(scene, shot, inner) and scene.is_within(inner, [id]) }
}

// A shot depends on what it names, the scenery and lights that it covers, and each light that's
// aimed at a covered object or at something that holds one. One with no aim lights the stage.
pub spec fn depends_on(scene: Scene, shot: Shot, id: Int) -> Bool {
  opaque

  if names(shot, id) { return true }
  object = scene.objects.get(id) else return false
  (object.kind is :scenery | :light and covers(scene, shot, id))
    or (object.kind == :light and holds_covered(scene, shot, object.aim?.target else stage))
}

// No shot that has a camera or a subject can miss a light with no aim, wherever either one is.
pub proof fn bare_light_counts(scene: Scene, shot: Shot, named: Int, light: Int) {
  require names(shot, named) and scene.objects.has(named)
  require scene.objects.get(light) is some(object) and object.kind == :light and object.aim is none
  claim depends_on(scene, shot, light)

  is_on_stage(scene, named)
}
