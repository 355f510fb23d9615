// What an edit does to the shots, and what it mustn't. `repaired` is proved to do just this.
part of shot_repair

pub spec fn are_repaired(
  now: Shots,
  was: Shots,
  change: Edit,
  before: Scene,
  after: Scene,
) -> Bool {
  (every id, shot in now { was.has(id) and shot.fits(after) }) and every id, earlier in was {
    now.get(id) is some(shot) and is_repair_of(shot, earlier, change, before, after)
  }
}

// True if `now` keeps all that's left of what `was` named, and has gained just its strays and the
// children of its subjects that have gone.
spec fn is_repair_of(now: Shot, was: Shot, change: Edit, before: Scene, after: Scene) -> Bool {
  opaque

  now.name == was.name
    and now.camera
      == (if was.camera is some(camera) and after.objects.has(camera) { was.camera } else { none })
    and every id: Int {
      now.subjects.has(id)
        == (after.objects.has(id)
          and (was.subjects.has(id)
            or is_stray(was, before, change, id)
            or (before.objects.get(id) is some(child)
              and was.subjects.has(child.parent)
              and not after.objects.has(child.parent))))
    }
}

spec fn is_stray(shot: Shot, scene: Scene, change: Edit, id: Int) -> Bool {
  opaque

  change is :reparent(it) and it.objects.has(id) and would_lose(shot, scene, id, it.parent)
}

// True if putting this object under `parent` takes it out of the shot's subjects.
spec fn would_lose(shot: Shot, scene: Scene, id: Int, parent: Int) -> Bool {
  shot.features(scene, id) and not shot.features(scene, parent)
}

// True if whatever was a shot's subject, or inside one, still is unless it has gone. This is about
// harm, and doesn't depend on how shots are repaired.
pub spec fn lose_nothing(now: Shots, was: Shots, before: Scene, after: Scene) -> Bool {
  opaque

  every shot_id, earlier in was {
    now.get(shot_id) is some(shot) and every id, _ in after.objects {
      if earlier.features(before, id) { shot.features(after, id) }
    }
  }
}

pub proof fn repair_loses_nothing(
  now: Shots,
  was: Shots,
  change: Edit,
  before: Scene,
  after: Scene,
) {
  require change.explains_parents(before, after) and are_repaired(now, was, change, before, after)
  claim lose_nothing(now, was, before, after)

  prove every shot_id, earlier in was {
    every id, _ in after.objects {
      if earlier.features(before, id) { now[shot_id].features(after, id) }
    }
  } by {
    stays_featured(now[shot_id], earlier, change, before, after, id)
  }
}

// An object either is a subject after the repair, or has a parent that was featured before it.
proof fn stays_featured(now: Shot, was: Shot, change: Edit, before: Scene, after: Scene, id: Int) {
  require change.explains_parents(before, after) and is_repair_of(now, was, change, before, after)
  require after.objects.has(id)
  decreases after.objects[id].rank
  claim if was.features(before, id) { now.features(after, id) }

  if id != stage {
    stays_featured(now, was, change, before, after, after.objects[id].parent)
  }
}
