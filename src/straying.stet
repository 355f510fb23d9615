// Finds the objects that a reparent takes out of each shot's subjects.
part of shot_repair

data Strays { by_shot: Map<Int, List<Int>> = Map() }

spec fn Strays.has(self, shot_id: Int, id: Int) -> Bool {
  @by_shot.get(shot_id) is some(ids) and ids.has(id)
}

fn find_strays(shots: Shots, change: Edit, before: Scene) -> Strays {
  proved require change.is_valid(before)
  claim if succeeds {
    every shot_id, shot in shots {
      every id: Int {
        result.has(shot_id, id) == is_stray(shot, before, change, id)
      }
    }
  }

  :reparent(it) = change else return Strays {}
  slots = Slots.numbering(before.objects.keys())
  (layout, bundles) = (Layout.of(before, slots), bundles_of(shots))
  listed = Set.of(it.objects).keys()
  prove every id: Int { listed.has(id) == it.objects.has(id) }

  var strays = Strays {}, count = 0
  for done, bundle in bundles {
    invariant every shot_id, found in strays.by_shot {
      shots.get(shot_id) is some(shot) and are_strays(found, shot, before, listed, it.parent)
    }

    invariant every traced in bundles[..done] {
      every shot_id in traced { strays.by_shot.has(shot_id) }
    }

    spec earlier = strays.by_shot
    for at, found in trace_strays(layout, planned(shots, bundle), listed, it.parent) {
      invariant every shot_id: Int {
        strays.by_shot.has(shot_id) == (earlier.has(shot_id) or bundle[..at].has(shot_id))
      }

      // Each becomes a subject. Many in many shots could fill the memory before those were counted.
      count += found.size
      quotas.check_subjects(count)
      strays.by_shot[bundle[at]] = found
    }
  }

  strays
}

// Returns the strays of each of a bundle of shots, if `ids` are put under `parent`.
fn trace_strays(layout: Layout, bundle: [Shot], ids: [Int], parent: Int) -> List<List<Int>> {
  proved require bundle.size <= bundle_size
  proved require layout.scene.objects.has(parent)
  proved require every id in ids { layout.scene.objects.has(id) }
  claim result.size == bundle.size
  claim every at, shot in bundle { are_strays(result[at], shot, layout.scene, ids, parent) }

  featured = layout.featuring(bundle)
  staying = featured[layout.slots.of[parent]]
  masks = ids.map(id => (id, featured[layout.slots.of[id]]))
  List.filled_by(bundle.size, at => {
    if has_shot(staying, at) { return [] }
    masks.filter_map(((id, mask)) => if has_shot(mask, at) { id } else { none })
  })
}

spec fn are_strays(found: [Int], shot: Shot, scene: Scene, ids: [Int], parent: Int) -> Bool {
  opaque

  every id: Int {
    found.has(id) == (ids.has(id) and would_lose(shot, scene, id, parent))
  }
}
