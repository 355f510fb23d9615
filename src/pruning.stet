// Clears out clutter, which is the empty groups that hold no mark.
part of scene

// Removes the clutter inside an object, which itself stays.
pub fn Scene.prune(edit self, root: Int) {
  claim if fails { identical(self, old self) }
  claim succeeds == (old @objects).has(root)
  claim if succeeds { @has_pruned(old self, root) }
  claim every id: Int {
    if (old self).is_target(id) { @objects.has(id) }
  }

  _ = @find(root)
  kept = @all_but_clutter()
  gone = @within([root]).filter(id => id != root and not kept.has(id))
  prove every id: Int { gone.has(id) == @is_prunable(id, root) }
  prove every id in gone { @objects[id].kind == :group and not @is_mark(id) } by {
    prove @is_within(id, [id])
  }

  // Nothing that stays is inside these or aims at one, so there's no link to repair.
  prove every id, object in @objects { gone.has(id) or not gone.has(object.parent) } by {
    parent_outlasts_prune(self, id, root)
  }

  drop_objects(edit @objects, gone)
}

fn drop_objects(edit objects: Map<Int, Object>, gone: Set<Int>) {
  claim every id: Int {
    objects.get(id) == if gone.has(id) { none } else { (old objects).get(id) }
  }

  objects.retain((id, _) => not gone.has(id))
}

// True if anything aims at this object.
spec fn Scene.is_target(self, id: Int) -> Bool {
  any _, object in @objects { object.aim is some(aim) and aim.target == id }
}

// True if this is a group with no scenery, light or camera anywhere inside it.
spec fn Scene.is_empty_group(self, id: Int) -> Bool {
  every inner, object in @objects {
    if @is_within(inner, [id]) { object.kind == :group }
  }
}

// True if this is locked, or is at either end of an aim. A group can't be given an aim, but a
// Scene's claims don't say so, and the proofs have to allow for one that has.
spec fn Scene.is_mark(self, id: Int) -> Bool {
  @objects.get(id) is some(object)
    and (object.prop is not none or object.aim is not none or @is_target(id))
}

// True if this is an empty group that neither is a mark nor holds one.
spec fn Scene.is_clutter(self, id: Int) -> Bool {
  @is_empty_group(id) and every inner, _ in @objects {
    if @is_within(inner, [id]) { not @is_mark(inner) }
  }
}

spec fn Scene.is_prunable(self, id: Int, root: Int) -> Bool {
  id != root and @is_within(id, [root]) and @is_clutter(id)
}

// True if just the prunable objects have gone since `before`, and the rest are as they were.
pub spec fn Scene.has_pruned(self, before: Scene, root: Int) -> Bool {
  every id: Int {
    @objects.get(id) == if before.is_prunable(id, root) { none } else { before.objects.get(id) }
  }
}

fn Scene.targets(self) -> Set<Int> {
  claim every id: Int { result.has(id) == @is_target(id) }

  var found = Set<Int>()
  for _, object in @objects {
    if object.aim is some(aim) { found.add(aim.target) }
  }

  found
}

// Returns the scenery, lights, cameras and marks, and all that holds any of them.
fn Scene.all_but_clutter(self) -> Set<Int> {
  claim every id, _ in @objects { result.has(id) != @is_clutter(id) }

  targets = @targets()
  var found = Set<Int>()
  for id, object in @objects {
    // Nothing is found wrongly, and nothing so far has been missed.
    invariant every other in found { @objects.has(other) and not @is_clutter(other) }
    invariant every other in found { found.has(@objects[other].parent) }
    invariant every done, seen in @objects {
      _rest.has(done) or found.has(done) or (seen.kind == :group and not @is_mark(done))
    }

    is_mark = object.prop is not none or object.aim is not none or targets.has(id)
    if object.kind == :group and not is_mark { continue }

    // This stops where an earlier climb has been, or at the stage, which is its own parent.
    var holder = id
    spec earlier = found
    while found.add(holder) {
      // The climb from `id` has reached `holder`, which is the only parent that may be missing.
      invariant @objects.has(holder) and @is_within(id, [holder])
      invariant every other in found { @objects.has(other) and not @is_clutter(other) }
      invariant every other in found {
        found.has(@objects[other].parent) or @objects[other].parent == holder
      }

      invariant every other in earlier { found.has(other) }
      invariant found.has(id) or holder == id

      proof if holder != stage { is_within_parent(self, id, holder) }
      holder = @objects[holder].parent
    }
  }

  prove every outer: Int, inner: Int {
    if found.has(inner) and @is_within(inner, [outer]) { found.has(outer) }
  } by {
    has_holders(self, found, inner, outer)
  }

  found
}

// A set that has the parent of each of its objects has all that holds them.
proof fn has_holders(scene: Scene, ids: Set<Int>, inner: Int, outer: Int) {
  require every id in ids {
    scene.objects.get(id) is some(object) and ids.has(object.parent)
  }

  decreases scene.objects.get(inner)?.rank else 0
  claim if ids.has(inner) and scene.is_within(inner, [outer]) { ids.has(outer) }

  if scene.objects.get(inner) is some(object) and inner != stage {
    has_holders(scene, ids, object.parent, outer)
  }
}

// Straight after a prune, the same prune isn't refused, and removes nothing.
pub proof fn second_prune_removes_nothing(before: Scene, once: Scene, twice: Scene, root: Int) {
  require before.objects.has(root) and once.has_pruned(before, root)
  claim once.objects.has(root)
  claim if twice.has_pruned(once, root) {
    every id, _ in once.objects { twice.objects.has(id) }
  }

  prove every id, object in once.objects {
    before.objects.get(id) is some(was) and object.parent == was.parent and object.kind == was.kind
  }

  prove every inner: Int, outer: Int {
    if once.objects.has(inner) {
      once.is_within(inner, [outer]) == before.is_within(inner, [outer])
    }
  } by {
    is_nested_alike(before, once, inner, outer)
  }

  prove every id, was in before.objects {
    once.objects.has(id) or (was.kind == :group and not before.is_mark(id))
  } by {
    prove before.is_within(id, [id])
  }

  prove every id, _ in before.objects { not before.is_mark(id) or once.is_mark(id) }

  prove every id, _ in once.objects { not once.is_prunable(id, root) }
}

proof fn parent_outlasts_prune(scene: Scene, id: Int, root: Int) {
  require scene.objects.has(id)
  claim if scene.is_prunable(scene.objects[id].parent, root) { scene.is_prunable(id, root) }

  if id != stage {
    parent_is_outside(scene, id)
    prove every inner: Int {
      if scene.is_within(inner, [id]) { scene.is_within(inner, [scene.objects[id].parent]) }
    } by {
      is_within_parent(scene, inner, id)
    }
  }
}

proof fn is_nested_alike(before: Scene, after: Scene, inner: Int, outer: Int) {
  require every id, now in after.objects { before.objects.get(id)?.parent == now.parent }
  decreases after.objects.get(inner)?.rank else 0
  claim if after.objects.has(inner) {
    after.is_within(inner, [outer]) == before.is_within(inner, [outer])
  }

  if after.objects.get(inner) is some(object) and inner != stage {
    is_nested_alike(before, after, object.parent, outer)
  }
}
