// Clears out the groups that have nothing in them.
part of scene

// Removes the empty groups inside an object, which itself stays.
pub fn Scene.prune(edit self, root: Int) {
  claim if fails { identical(self, old self) }
  claim succeeds == (old self).can_prune(root)
  claim if succeeds { @has_pruned(old self, root) }

  _ = @find(root)
  filled = @filled()
  @remove(@within([root]).filter(id => id != root and not filled.has(id)))
}

// True if this is a group with no scenery, light or camera anywhere inside it.
spec fn Scene.is_empty_group(self, id: Int) -> Bool {
  every inner, object in @objects {
    if @is_within(inner, [id]) { object.kind == :group }
  }
}

spec fn Scene.is_prunable(self, id: Int, root: Int) -> Bool {
  id != root and @is_within(id, [root]) and @is_empty_group(id)
}

pub spec fn Scene.can_prune(self, root: Int) -> Bool {
  @objects.has(root) and every id, object in @objects {
    if @is_prunable(id, root) { object.prop is none }
  }
}

pub spec fn Scene.has_pruned(self, before: Scene, root: Int) -> Bool {
  @remains_of(before) and every id: Int {
    @objects.has(id) == (before.objects.has(id) and not before.is_prunable(id, root))
  }
}

// Returns the scenery, lights and cameras, and all that holds any of them.
fn Scene.filled(self) -> Set<Int> {
  var found = Set<Int>()
  for id, object in @objects {
    if object.kind == :group { continue }

    // This stops where an earlier climb has been, or at the stage, which is its own parent.
    var holder = id
    while found.add(holder) { holder = @objects[holder].parent }
  }

  found
}
