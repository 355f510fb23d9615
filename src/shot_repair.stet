// Keeps the shots up with an edit, so that each is still of the same things.
//
// A shot can gain two kinds of subject. An orphan is a child of a subject that has gone, and a
// stray is an object that a reparent takes out of its subjects. Both are found first, for all the
// shots at once. Then each shot takes in its own, and drops whatever has gone.
import ./edits { Edit }
import ./quotas
import ./scene { Scene, stage }
import ./shots { Shot, Shots }
import ./tracing { Layout, Slots, bundle_size, bundles_of, has_shot, planned }

part shot_rules, straying

pub fn repaired(shots: Shots, change: Edit, before: Scene, after: Scene) -> Shots {
  proved require change.is_valid(before)
  claim if succeeds { are_repaired(result, shots, change, before, after) }

  orphans = find_orphans(before, after)
  strays = find_strays(shots, change, before)
  var mended = Map<Int, Shot>(), subject_count = 0
  for id, shot in shots {
    invariant every done, now in mended { shots.has(done) and now.fits(after) }
    invariant every done, was in shots {
      _rest.has(done)
        or (mended.get(done) is some(now) and is_repair_of(now, was, change, before, after))
    }

    now = repaired_shot(shot, orphans, strays.by_shot.get(id) else [], after)
    prove is_repair_of(now, shot, change, before, after)

    // A large group in many shots could fill the memory before the set's quotas were checked.
    subject_count += now.subjects.size
    quotas.check_subjects(subject_count)
    mended[id] = now
  }

  mended
}

// The children of each object that has gone.
data Orphans { by_parent: Map<Int, List<Int>> = Map() }

spec fn Orphans.has(self, parent: Int, id: Int) -> Bool {
  @by_parent.get(parent) is some(ids) and ids.has(id)
}

fn find_orphans(before: Scene, after: Scene) -> Orphans {
  claim every parent: Int, id: Int {
    result.has(parent, id)
      == (before.objects.get(id) is some(was)
        and was.parent == parent
        and not after.objects.has(parent))
  }

  var orphans = Orphans {}
  for id, was in before.objects {
    invariant every parent: Int, child: Int {
      orphans.has(parent, child)
        == (before.objects.get(child) is some(done)
          and not _rest.has(child)
          and done.parent == parent
          and not after.objects.has(parent))
    }

    if not after.objects.has(was.parent) {
      orphans.by_parent.get_or_insert(was.parent, []).push(id)
    }
  }

  orphans
}

fn repaired_shot(shot: Shot, orphans: Orphans, strays: [Int], after: Scene) -> Shot {
  claim result.fits(after) and result.name == shot.name
  claim result.camera
    == if shot.camera is some(camera) and after.objects.has(camera) { shot.camera } else { none }
  claim every id: Int {
    result.subjects.has(id)
      == (after.objects.has(id)
        and (shot.subjects.has(id)
          or strays.has(id)
          or any parent in shot.subjects { orphans.has(parent, id) }))
  }

  var named = shot.subjects.keys()
  named.extend(strays)
  for id in shot.subjects {
    invariant every other: Int {
      named.has(other)
        == (shot.subjects.has(other)
          or strays.has(other)
          or any parent in shot.subjects { not _rest.has(parent) and orphans.has(parent, other) })
    }

    if orphans.by_parent.get(id) is some(children) { named.extend(children) }
  }

  Shot {
    name: shot.name,
    camera: if shot.camera is some(camera) and after.objects.has(camera) { camera } else { none },
    subjects: Set.of(named.filter(id => after.objects.has(id))),
  }
}
