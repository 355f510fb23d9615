// Finds the objects that a reparent takes out of each shot's subjects.
part of impact

// Returns the strays of each shot, by its id, if `ids` are put under `parent`.
pub fn find_strays(shots: Shots, scene: Scene, ids: [Int], parent: Int) -> IdLists {
  proved require scene.can_reparent(ids, parent)
  claim if succeeds {
    every shot_id, shot in shots {
      every id: Int {
        is_listed(result, shot_id, id) == (ids.has(id) and shot.would_lose(scene, id, parent))
      }
    }
  }

  slots = Slots.numbering(scene.objects.keys())
  (layout, bundles, listed) = (Layout.of(scene, slots), bundles_of(shots), Set.of(ids).keys())
  prove every id: Int { listed.has(id) == ids.has(id) }

  var strays = Map<Int, List<Int>>(), count = 0
  for done, bundle in bundles {
    invariant every shot_id, found in strays {
      shots.get(shot_id) is some(shot) and are_strays(found, shot, scene, listed, parent)
    }

    invariant every traced in bundles[..done] {
      every shot_id in traced { strays.has(shot_id) }
    }

    for at, found in strays_of(layout, planned(shots, bundle), listed, parent) {
      // Each becomes a subject. Many in many shots could fill the memory before those were counted.
      count += found.size
      quotas.check_subjects(count)
      strays[bundle[at]] = found
    }
  }

  strays
}

spec fn are_strays(found: [Int], shot: Shot, scene: Scene, ids: [Int], parent: Int) -> Bool {
  opaque

  every id: Int {
    found.has(id) == (ids.has(id) and shot.would_lose(scene, id, parent))
  }
}

// Returns the strays of each of a bundle of shots.
fn strays_of(layout: Layout, bundle: [Shot], ids: [Int], parent: Int) -> List<List<Int>> {
  proved require bundle.size <= bundle_size
  proved require layout.scene.objects.has(parent)
    and every id in ids { layout.scene.objects.has(id) }
  claim result.size == bundle.size
  claim every at, shot in bundle { are_strays(result[at], shot, layout.scene, ids, parent) }

  featured = layout.featuring(bundle)
  staying = featured[layout.slots.of[parent]]
  masks = ids.map(id => (id, featured[layout.slots.of[id]]))
  List.filled_by(bundle.size, at => {
    if has_shot(staying, at) { return [] }
    masks.filter_map(((id, mask)) => if has_shot(mask, at) { id } else { none })
  })
}
