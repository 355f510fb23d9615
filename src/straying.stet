// Finds the objects that a reparent takes out of each shot's subjects.
part of impact

// Returns the strays of each shot, by its id, if `ids` are put under `parent`.
pub fn find_strays(shots: Shots, scene: Scene, ids: [Int], parent: Int) -> IdLists {
  proved require scene.can_reparent(ids, parent)
  claim if succeeds {
    every shot_id, shot in shots {
      every id: Int {
        is_listed(result, shot_id, id) == (ids.has(id) and shot.would_lose(scene, id, parent))
      }
    }
  }

  slots = Slots.numbering(scene.objects.keys())
  (layout, shot_ids, listed) = (Layout.of(scene, slots), shots.keys(), Set.of(ids).keys())
  var strays = Map<Int, List<Int>>(), count = 0, start = 0
  while start < shot_ids.size {
    end = min(start + bundle_size, shot_ids.size)
    bundle = shot_ids[start..end]
    for at, found in layout.strays(shots, bundle, listed, parent) {
      // Each becomes a subject. Many in many shots could fill the memory before those were counted.
      count += found.size
      quotas.check_subjects(count)
      strays[bundle[at]] = found
    }

    start = end
  }

  strays
}

// Returns the strays of each of a bundle of shots.
fn Layout.strays(self, shots: Shots, bundle: [Int], ids: [Int], parent: Int) -> List<List<Int>> {
  proved require bundle.size <= bundle_size
  proved require @scene.objects.has(parent) and every id in ids { @scene.objects.has(id) }
  claim result.size == bundle.size
  claim every at, shot_id in bundle {
    every id: Int {
      result[at].has(id) == (ids.has(id) and shots[shot_id].would_lose(@scene, id, parent))
    }
  }

  featured = @featuring(shots, bundle)
  staying = featured[@slots.of[parent]]
  masks = ids.map(id => (id, featured[@slots.of[id]]))
  List.filled_by(bundle.size, at => {
    if has_shot(staying, at) { return [] }
    masks.filter_map(((id, mask)) => if has_shot(mask, at) { id } else { none })
  })
}

// Marks each shot's subjects and all that's inside them, which is what it covers with no camera.
fn Layout.featuring(self, shots: Shots, bundle: [Int]) -> List<Mask> {
  proved require bundle.size <= bundle_size
  claim result.size == @slots.ids.size
  claim every at, shot_id in bundle {
    shots.get(shot_id) is some(shot) and every id, _ in @scene.objects {
      @slots.marks(result, id, at) == shot.features(@scene, id)
    }
  }

  bare = bundle.map(id => Shot { name: "", camera: none, subjects: shots[id].subjects })
  featured = @covering(bare, @naming(bare))
  prove every at, shot_id in bundle {
    every id: Int {
      covers(@scene, bare[at], id) == shots[shot_id].features(@scene, id)
    }
  } by {
    bare_covers_featured(@scene, bare[at], shots[shot_id], id)
  }

  featured
}

proof fn bare_covers_featured(scene: Scene, bare: Shot, shot: Shot, id: Int) {
  require bare.camera is none and identical(bare.subjects, shot.subjects)
  decreases scene.objects.get(id)?.rank else 0
  claim covers(scene, bare, id) == shot.features(scene, id)

  if scene.objects.get(id) is some(object) and id != stage {
    bare_covers_featured(scene, bare, shot, object.parent)
  }
}
