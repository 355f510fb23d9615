// The steps of a batch. Each is an edit with a Ref wherever that has an id.
import json { Json }
import ./edits { Edit, LocalPose, Offset }
import ./geometry { Point, Pose }
import ./labels { Labels, Ref }
import ./names { Name }
import ./scene { Kind, stage }

pub data Add {
  name: Name,
  kind: Kind,
  parent: Ref = :id(stage),
  at: LocalPose = Pose {},
  label: Name? = none,
}

pub data Rename { object: Ref, name: Name }
pub data Move { object: Ref, to: LocalPose, prop_moved: Bool = false }
pub data Reparent { objects: List<Ref>, parent: Ref }
pub data Duplicate { object: Ref, parent: Ref? = none, at: LocalPose? = none, label: Name? = none }
pub data AimAt { object: Ref, target: Ref, offset: Offset = Point {} }
pub data Lock { object: Ref, prop: Name }
pub data OneObject { object: Ref }

pub Add is Json { label as "as" }
pub Duplicate is Json { label as "as" }

pub type Step =
  | add(Add)
  | rename(Rename)
  | move(Move)
  | reparent(Reparent)
  | duplicate(Duplicate)
  | dissolve(OneObject)
  | delete(OneObject)
  | prune(OneObject)
  | aim(AimAt)
  | clear_aim(OneObject)
  | lock(Lock)
  | unlock(OneObject)

pub Step is Json { tag = :member("op") }

// Returns the label that this step defines, if it has one.
pub fn Step.label(self) -> Name? {
  match self {
    :add(it) => it.label
    :duplicate(it) => it.label
    else => none
  }
}

pub fn Step.refs(self) -> List<Ref> {
  match self {
    :add(it) => [it.parent]
    :rename(it) => [it.object]
    :move(it) => [it.object]
    :reparent(it) => it.objects + [it.parent]
    :duplicate(it) => if it.parent is some(parent) { [it.object, parent] } else { [it.object] }
    :aim(it) => [it.object, it.target]
    :lock(it) => [it.object]
    :dissolve(it) | :delete(it) | :prune(it) | :clear_aim(it) | :unlock(it) => [it.object]
  }
}

pub fn Step.resolved(self, labels: Labels) -> Edit {
  claim if succeeds { @means(result, labels) }

  match self {
    :add(it) => :add(edits.Add {
      name: it.name,
      kind: it.kind,
      parent: it.parent.resolved(labels),
      at: it.at,
    })
    :rename(it) => :rename(edits.Rename { object: it.object.resolved(labels), name: it.name })
    :move(it) =>
      :move(edits.Move { object: it.object.resolved(labels), to: it.to, prop_moved: it.prop_moved })
    :reparent(it) => :reparent(edits.Reparent {
      objects: it.objects.map(object => object.resolved(labels)),
      parent: it.parent.resolved(labels),
    })
    :duplicate(it) => :duplicate(edits.Duplicate {
      object: it.object.resolved(labels),
      parent: if it.parent is some(parent) { parent.resolved(labels) } else { none },
      at: it.at,
    })
    :dissolve(it) => :dissolve(edits.OneObject { object: it.object.resolved(labels) })
    :delete(it) => :delete(edits.OneObject { object: it.object.resolved(labels) })
    :prune(it) => :prune(edits.OneObject { object: it.object.resolved(labels) })
    :aim(it) => :aim(edits.AimAt {
      object: it.object.resolved(labels),
      target: it.target.resolved(labels),
      offset: it.offset,
    })
    :clear_aim(it) => :clear_aim(edits.OneObject { object: it.object.resolved(labels) })
    :lock(it) => :lock(edits.Lock { object: it.object.resolved(labels), prop: it.prop })
    :unlock(it) => :unlock(edits.OneObject { object: it.object.resolved(labels) })
  }
}

// True if `change` is this step, with each label replaced by the id that it stands for.
pub spec fn Step.means(self, change: Edit, labels: Labels) -> Bool {
  opaque

  match (self, change) {
    (:add(a), :add(b)) =>
      a.name == b.name and a.kind == b.kind and a.parent.means(b.parent, labels) and a.at == b.at
    (:rename(a), :rename(b)) => a.object.means(b.object, labels) and a.name == b.name
    (:move(a), :move(b)) =>
      a.object.means(b.object, labels) and a.to == b.to and a.prop_moved == b.prop_moved
    (:reparent(a), :reparent(b)) => a.parent.means(b.parent, labels)
      and a.objects.size == b.objects.size
      and every at, object in a.objects { object.means(b.objects[at], labels) }
    (:duplicate(a), :duplicate(b)) => a.object.means(b.object, labels)
      and a.at == b.at
      and if a.parent is some(parent) {
        b.parent is some(id) and parent.means(id, labels)
      } else {
        b.parent is none
      }
    (:aim(a), :aim(b)) =>
      a.object.means(b.object, labels) and a.target.means(b.target, labels) and a.offset == b.offset
    (:lock(a), :lock(b)) => a.object.means(b.object, labels) and a.prop == b.prop
    (:dissolve(a), :dissolve(b))
      | (:delete(a), :delete(b))
      | (:prune(a), :prune(b))
      | (:clear_aim(a), :clear_aim(b))
      | (:unlock(a), :unlock(b)) => a.object.means(b.object, labels)
    else => false
  }
}
