// What each edit does, as README.md describes it. `apply` is proved to do just this.
part of edits

// True if `after` is `before` with this edit made, and `created` says what it made.
pub spec fn Edit.leads(self, before: Scene, after: Scene, created: NewIds) -> Bool {
  (self is :add(_) | :duplicate(_) or created.id is none)
    and (self is :duplicate(_) or created.copies.is_empty())
    and match self {
      :add(it) =>
        created.id is some(id) and after.has_added(before, id, it.name, it.kind, it.parent, it.at)
      :rename(it) => before.objects.get(it.object) is some(was)
        and after.has_replaced(before, it.object, Object { ..was, name: it.name })
      :move(it) => after.has_moved(before, it.object, it.to)
      :reparent(it) => after.has_reparented(before, it.objects, it.parent)
      :duplicate(it) => created.id == created.copies.get(it.object)
        and after.has_duplicated(before, it.object, it.parent, it.at, created.copies)
      :dissolve(it) => after.has_dissolved(before, it.object)
      :delete(it) => after.has_deleted(before, it.object)
      :prune(it) => after.has_pruned(before, it.object)
      :aim(it) => before.objects.get(it.object) is some(was)
        and after.has_replaced(before, it.object, Object {
          ..was,
          aim: Aim { target: it.target, offset: it.offset },
        })
      :clear_aim(it) => before.objects.get(it.object) is some(was)
        and after.has_replaced(before, it.object, Object { ..was, aim: none })
      :lock(it) => before.objects.get(it.object) is some(was)
        and after.has_replaced(before, it.object, Object { ..was, prop: it.prop })
      :unlock(it) => before.objects.get(it.object) is some(was)
        and after.has_replaced(before, it.object, Object { ..was, prop: none })
    }
}

// True if each object that's left has the parent that it had, or the one that a reparent gave it,
// or its grandparent in place of a parent that has gone.
pub spec fn Edit.explains_parents(self, before: Scene, after: Scene) -> Bool {
  every id, was in before.objects {
    if after.objects.get(id) is some(now) {
      now.parent == was.parent
        or (self is :reparent(it) and it.objects.has(id) and now.parent == it.parent)
        or (not after.objects.has(was.parent) and now.parent == before.objects[was.parent].parent)
    }
  }
}

pub proof fn parents_are_explained(change: Edit, before: Scene, after: Scene, created: NewIds) {
  require change.leads(before, after, created)
  claim change.explains_parents(before, after)

  match change {
    :dissolve(it) => scene.dissolve_lifts_children(before, after, it.object)
    :delete(it) => scene.delete_keeps_parents(before, after, it.object)
    else => {}
  }
}
