// Planned shots, and how they keep up with the objects that they name.
import ./quotas
import ./scene { Scene }

pub data Shot {
  name: Text,
  camera: Int?,  // It's none once the camera has been deleted.
  subjects: Set<Int>,
}

pub type Shots = Map<Int, Shot>

spec fn Shot.fits(self, scene: Scene) -> Bool {
  (if @camera is some(camera) { scene.objects.has(camera) } else { true })
    and every id in @subjects { scene.objects.has(id) }
}

// Returns the shots without the objects that an edit removed. A dissolved group's children take its
// place, so that the shot is still of the same things.
pub fn repaired(shots: Shots, before: Scene, after: Scene) -> Shots {
  claim if succeeds {
    every _, shot in result { shot.fits(after) }
  }

  var orphans = Map<Int, List<Int>>()
  for id, was in before.objects {
    if not after.objects.has(was.parent) { orphans.get_or_insert(was.parent, []).push(id) }
  }

  var mended = Map<Int, Shot>(), subject_count = 0
  for id, shot in shots {
    now = shot.repaired(orphans, after)

    // A large group in many shots could fill the memory before the set's quotas were checked.
    subject_count += now.subjects.size
    quotas.check_subjects(subject_count)
    mended[id] = now
  }

  mended
}

// `orphans` has the children of each object that has gone.
fn Shot.repaired(self, orphans: Map<Int, List<Int>>, after: Scene) -> Shot {
  claim result.fits(after)

  var named = @subjects.keys()
  for id in @subjects {
    if orphans.get(id) is some(children) { named.extend(children) }
  }

  Shot {
    name: @name,
    camera: if @camera is some(camera) and after.objects.has(camera) { camera } else { none },
    subjects: Set.of(named.filter(id => after.objects.has(id))),
  }
}
