// Changes what is inside what, and leaves everything standing where it was.
part of scene

// Makes each of `ids` a child of `parent`.
pub fn Scene.reparent(edit self, ids: [Int], parent: Int) {
  claim if fails { identical(self, old self) }
  claim succeeds == (old self).can_reparent(ids, parent)
  claim if succeeds { @has_reparented(old self, ids, parent) }

  for id in ids { _ = @find_editable(id) }
  lift = @find(parent).rank + 1
  (named, inside) = (Set.of(ids), @within(ids))
  if inside.has(parent) { fail Refusal.inside_itself }

  prove every id, _ in @objects { named.has(id) == ids.has(id) }
  prove every id, object in @objects {
    inside.has(id) == (named.has(id) or (id != stage and inside.has(object.parent)))
  }

  // All that goes is lifted above the new parent, and stays in the same order among itself.
  set_parents(edit @objects, named, parent)
  raise_ranks(edit @objects, inside, lift)
}

// It's refused only if it names something that it can't, or would put an object inside itself.
pub spec fn Scene.can_reparent(self, ids: [Int], parent: Int) -> Bool {
  (every id in ids { @can_edit(id) }) and @objects.has(parent) and not @is_within(parent, ids)
}

// True if each of `ids` is now a child of `parent`, and nothing else has changed since `before`.
pub spec fn Scene.has_reparented(self, before: Scene, ids: [Int], parent: Int) -> Bool {
  (every id, _ in @objects { before.objects.has(id) }) and every id, was in before.objects {
    @objects.get(id) is some(now)
      and now
        == Object { ..was, parent: if ids.has(id) { parent } else { was.parent }, rank: now.rank }
  }
}

fn set_parents(edit objects: Map<Int, Object>, ids: Set<Int>, parent: Int) {
  claim every id: Int { objects.has(id) == (old objects).has(id) }
  claim every id, was in old objects {
    objects[id] == Object { ..was, parent: if ids.has(id) { parent } else { was.parent } }
  }

  for id, edit object in objects {
    if ids.has(id) { object.parent = parent }
  }
}

fn raise_ranks(edit objects: Map<Int, Object>, ids: Set<Int>, lift: Size) {
  claim every id: Int { objects.has(id) == (old objects).has(id) }
  claim every id, was in old objects {
    objects[id] == Object { ..was, rank: objects[id].rank }
      and objects[id].rank == was.rank + if ids.has(id) { lift } else { 0 }
  }

  for id, edit object in objects {
    if ids.has(id) { object.rank += lift }
  }
}
