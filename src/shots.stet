// Planned shots, and how they keep up with the objects that they name.
import ./quotas
import ./scene { Scene, stage }

pub data Shot {
  name: Text,
  camera: Int?,  // It's none once the camera has been deleted.
  subjects: Set<Int>,
}

pub type Shots = Map<Int, Shot>

pub spec fn Shot.fits(self, scene: Scene) -> Bool {
  (if @camera is some(camera) { scene.objects.has(camera) } else { true })
    and every id in @subjects { scene.objects.has(id) }
}

// True if an object is one of this shot's subjects, or is inside one.
pub spec fn Shot.features(self, scene: Scene, id: Int) -> Bool {
  decreases scene.objects.get(id)?.rank else 0

  object = scene.objects.get(id) else return false
  @subjects.has(id) or (id != stage and @features(scene, object.parent))
}

// True if whatever was a shot's subject, or inside one, still is unless it has gone. This is about
// harm, and doesn't depend on how shots are repaired.
pub spec fn lose_nothing(now: Shots, was: Shots, before: Scene, after: Scene) -> Bool {
  opaque

  every shot_id, planned in was {
    now.get(shot_id) is some(shot) and every id, _ in after.objects {
      if planned.features(before, id) { shot.features(after, id) }
    }
  }
}

// True if this keeps all that's left of what `was` named, and has gained just the children of its
// subjects that have gone.
spec fn Shot.is_repair_of(self, was: Shot, before: Scene, after: Scene) -> Bool {
  opaque

  @name == was.name
    and @camera
      == (if was.camera is some(camera) and after.objects.has(camera) { was.camera } else { none })
    and every id: Int {
      @subjects.has(id)
        == (after.objects.has(id)
          and (was.subjects.has(id)
            or (before.objects.get(id) is some(child)
              and was.subjects.has(child.parent)
              and not after.objects.has(child.parent))))
    }
}

pub spec fn are_repaired(now: Shots, was: Shots, before: Scene, after: Scene) -> Bool {
  (every id, shot in now { was.has(id) and shot.fits(after) }) and every id, planned in was {
    now.get(id) is some(shot) and shot.is_repair_of(planned, before, after)
  }
}

// Returns the shots without the objects that an edit removed. A dissolved group's children take its
// place, so that the shot is still of the same things.
pub fn repaired(shots: Shots, before: Scene, after: Scene) -> Shots {
  claim if succeeds { are_repaired(result, shots, before, after) }

  orphans = find_orphans(before, after)
  var mended = Map<Int, Shot>(), subject_count = 0
  for id, shot in shots {
    invariant every done, now in mended { shots.has(done) and now.fits(after) }
    invariant every done, planned in shots {
      _rest.has(done)
        or (mended.get(done) is some(now) and now.is_repair_of(planned, before, after))
    }

    now = shot.repaired(orphans, after)
    prove now.is_repair_of(shot, before, after)

    // A large group in many shots could fill the memory before the set's quotas were checked.
    subject_count += now.subjects.size
    quotas.check_subjects(subject_count)
    mended[id] = now
  }

  mended
}

// The children of each object that has gone.
type Orphans = Map<Int, List<Int>>

spec fn is_orphan_of(orphans: Orphans, parent: Int, id: Int) -> Bool {
  orphans.get(parent) is some(children) and children.has(id)
}

fn find_orphans(before: Scene, after: Scene) -> Orphans {
  claim every parent: Int, id: Int {
    is_orphan_of(result, parent, id)
      == (before.objects.get(id) is some(was)
        and was.parent == parent
        and not after.objects.has(parent))
  }

  var orphans = Map<Int, List<Int>>()
  for id, was in before.objects {
    invariant every parent: Int, child: Int {
      is_orphan_of(orphans, parent, child)
        == (before.objects.get(child) is some(done)
          and not _rest.has(child)
          and done.parent == parent
          and not after.objects.has(parent))
    }

    if not after.objects.has(was.parent) { orphans.get_or_insert(was.parent, []).push(id) }
  }

  orphans
}

fn Shot.repaired(self, orphans: Orphans, after: Scene) -> Shot {
  claim result.fits(after)
  claim every id: Int {
    result.subjects.has(id)
      == (after.objects.has(id)
        and (@subjects.has(id) or any parent in @subjects { is_orphan_of(orphans, parent, id) }))
  }

  var named = @subjects.keys()
  for id in @subjects {
    invariant every other: Int {
      named.has(other)
        == (@subjects.has(other) or any parent in @subjects {
          not _rest.has(parent) and is_orphan_of(orphans, parent, other)
        })
    }

    if orphans.get(id) is some(children) { named.extend(children) }
  }

  Shot {
    name: @name,
    camera: if @camera is some(camera) and after.objects.has(camera) { camera } else { none },
    subjects: Set.of(named.filter(id => after.objects.has(id))),
  }
}
