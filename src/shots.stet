// Planned shots, and how they keep up with the objects that they name.
import ./edits { Edit }
import ./impact
import ./quotas
import ./scene { Scene, stage }

pub data Shot {
  name: Text,
  camera: Int?,  // It's none once the camera has been deleted.
  subjects: Set<Int>,
}

pub type Shots = Map<Int, Shot>

pub spec fn Shot.fits(self, scene: Scene) -> Bool {
  (if @camera is some(camera) { scene.objects.has(camera) } else { true })
    and every id in @subjects { scene.objects.has(id) }
}

// True if an object is one of this shot's subjects, or is inside one.
pub spec fn Shot.features(self, scene: Scene, id: Int) -> Bool {
  decreases scene.objects.get(id)?.rank else 0

  object = scene.objects.get(id) else return false
  @subjects.has(id) or (id != stage and @features(scene, object.parent))
}

// True if putting this object under `parent` takes it out of the subjects. It's then a stray.
pub spec fn Shot.would_lose(self, scene: Scene, id: Int, parent: Int) -> Bool {
  @features(scene, id) and not @features(scene, parent)
}

spec fn Shot.has_stray(self, scene: Scene, change: Edit, id: Int) -> Bool {
  opaque

  change is :reparent(it) and it.objects.has(id) and @would_lose(scene, id, it.parent)
}

// True if whatever was a shot's subject, or inside one, still is unless it has gone. This is about
// harm, and doesn't depend on how shots are repaired.
pub spec fn lose_nothing(now: Shots, was: Shots, before: Scene, after: Scene) -> Bool {
  opaque

  every shot_id, planned in was {
    now.get(shot_id) is some(shot) and every id, _ in after.objects {
      if planned.features(before, id) { shot.features(after, id) }
    }
  }
}

// True if this keeps all that's left of what `was` named, and has gained just its strays and the
// children of its subjects that have gone.
spec fn Shot.is_repair_of(self, was: Shot, change: Edit, before: Scene, after: Scene) -> Bool {
  opaque

  @name == was.name
    and @camera
      == (if was.camera is some(camera) and after.objects.has(camera) { was.camera } else { none })
    and every id: Int {
      @subjects.has(id)
        == (after.objects.has(id)
          and (was.subjects.has(id)
            or was.has_stray(before, change, id)
            or (before.objects.get(id) is some(child)
              and was.subjects.has(child.parent)
              and not after.objects.has(child.parent))))
    }
}

pub spec fn are_repaired(
  now: Shots,
  was: Shots,
  change: Edit,
  before: Scene,
  after: Scene,
) -> Bool {
  (every id, shot in now { was.has(id) and shot.fits(after) }) and every id, planned in was {
    now.get(id) is some(shot) and shot.is_repair_of(planned, change, before, after)
  }
}

// Returns the shots without the objects that an edit removed. A dissolved group's children take its
// place, and what's reparented out of the subjects joins them, so that the shot is still of the
// same things.
pub fn repaired(shots: Shots, change: Edit, before: Scene, after: Scene) -> Shots {
  proved require change.is_valid(before)
  claim if succeeds { are_repaired(result, shots, change, before, after) }

  orphans = find_orphans(before, after)
  strays = find_strays(shots, change, before)
  var mended = Map<Int, Shot>(), subject_count = 0
  for id, shot in shots {
    invariant every done, now in mended { shots.has(done) and now.fits(after) }
    invariant every done, planned in shots {
      _rest.has(done)
        or (mended.get(done) is some(now) and now.is_repair_of(planned, change, before, after))
    }

    now = shot.repaired(orphans, strays.get(id) else [], after)
    prove now.is_repair_of(shot, change, before, after)

    // A large group in many shots could fill the memory before the set's quotas were checked.
    subject_count += now.subjects.size
    quotas.check_subjects(subject_count)
    mended[id] = now
  }

  mended
}

pub proof fn repair_loses_nothing(
  now: Shots,
  was: Shots,
  change: Edit,
  before: Scene,
  after: Scene,
) {
  require change.explains_parents(before, after) and are_repaired(now, was, change, before, after)
  claim lose_nothing(now, was, before, after)

  prove every shot_id, planned in was {
    every id, _ in after.objects {
      if planned.features(before, id) { now[shot_id].features(after, id) }
    }
  } by {
    stays_featured(now[shot_id], planned, change, before, after, id)
  }
}

// An object either is a subject after the repair, or has a parent that was featured before it.
proof fn stays_featured(now: Shot, was: Shot, change: Edit, before: Scene, after: Scene, id: Int) {
  require change.explains_parents(before, after) and now.is_repair_of(was, change, before, after)
  require after.objects.has(id)
  decreases after.objects[id].rank
  claim if was.features(before, id) { now.features(after, id) }

  if id != stage {
    stays_featured(now, was, change, before, after, after.objects[id].parent)
  }
}

pub type IdLists = Map<Int, List<Int>>

pub spec fn is_listed(lists: IdLists, key: Int, id: Int) -> Bool {
  lists.get(key) is some(ids) and ids.has(id)
}

// Returns the strays of each shot, by its id.
fn find_strays(shots: Shots, change: Edit, before: Scene) -> IdLists {
  proved require change.is_valid(before)
  claim if succeeds {
    every shot_id, shot in shots {
      every id: Int {
        is_listed(result, shot_id, id) == shot.has_stray(before, change, id)
      }
    }
  }

  :reparent(it) = change else return Map()
  impact.find_strays(shots, before, it.objects, it.parent)
}

// Returns the children of each object that has gone.
fn find_orphans(before: Scene, after: Scene) -> IdLists {
  claim every parent: Int, id: Int {
    is_listed(result, parent, id)
      == (before.objects.get(id) is some(was)
        and was.parent == parent
        and not after.objects.has(parent))
  }

  var orphans = Map<Int, List<Int>>()
  for id, was in before.objects {
    invariant every parent: Int, child: Int {
      is_listed(orphans, parent, child)
        == (before.objects.get(child) is some(done)
          and not _rest.has(child)
          and done.parent == parent
          and not after.objects.has(parent))
    }

    if not after.objects.has(was.parent) { orphans.get_or_insert(was.parent, []).push(id) }
  }

  orphans
}

fn Shot.repaired(self, orphans: IdLists, strays: [Int], after: Scene) -> Shot {
  claim result.fits(after) and result.name == @name
  claim result.camera
    == if @camera is some(camera) and after.objects.has(camera) { @camera } else { none }
  claim every id: Int {
    result.subjects.has(id)
      == (after.objects.has(id)
        and (@subjects.has(id)
          or strays.has(id)
          or any parent in @subjects { is_listed(orphans, parent, id) }))
  }

  var named = @subjects.keys()
  named.extend(strays)
  for id in @subjects {
    invariant every other: Int {
      named.has(other)
        == (@subjects.has(other) or strays.has(other) or any parent in @subjects {
          not _rest.has(parent) and is_listed(orphans, parent, other)
        })
    }

    if orphans.get(id) is some(children) { named.extend(children) }
  }

  Shot {
    name: @name,
    camera: if @camera is some(camera) and after.objects.has(camera) { camera } else { none },
    subjects: Set.of(named.filter(id => after.objects.has(id))),
  }
}
