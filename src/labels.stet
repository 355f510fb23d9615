// How a batch's steps name objects, including those that its earlier steps created.
import error
import json { Json }
import ./edits { NewIds }
import ./names { Name }

pub type Ref = id(Int) | label(Name) | copied(CopyOf)
pub Ref is Json { tag = :untagged }

// The copy that a labeled duplicate made of one object.
pub data CopyOf { original: Original, duplicate: Name }

pub CopyOf is Json {
  original as "copy_of"
  duplicate as "in"
}

pub type Original = id(Int) | label(Name)
pub Original is Json { tag = :untagged }

// The kind of step that defined each label.
pub type Definer = add | duplicate
pub type Definers = Map<Text, Definer>

// Refuses a label that isn't defined, or can't have copies.
pub fn Ref.check(self, definers: Definers) {
  match self {
    :id(_) => {}
    :label(label) => _ = definer_of(label, definers)
    :copied(it) => {
      if it.original is :label(label) { _ = definer_of(label, definers) }
      if definer_of(it.duplicate, definers) != :duplicate {
        fail error.bad_request("has an `in` that doesn't name a duplicate")
      }
    }
  }
}

fn definer_of(label: Str, definers: Definers) -> Definer {
  definers.get(label) else fail error.bad_request("uses a label that no earlier step defined")
}

// What each labeled step created.
pub type Labels = Map<Text, NewIds>

// True if this names the object with that id, whether or not it's still there.
pub spec fn Ref.means(self, id: Int, labels: Labels) -> Bool {
  match self {
    :id(given) => given == id
    :label(label) => labels.get(label)?.id == id
    :copied(it) => labels.get(it.duplicate) is some(new) and match it.original {
      :id(original) => new.copies.get(original) == id
      :label(label) => labels.get(label)?.id is some(original) and new.copies.get(original) == id
    }
  }
}

// It has to have passed `check`, so that its labels are defined.
pub fn Ref.resolved(self, labels: Labels) -> Int {
  claim if succeeds { @means(result, labels) }

  match self {
    :id(id) => id
    :label(label) => created_by(label, labels)
    :copied(it) => {
      original = match it.original {
        :id(id) => id
        :label(label) => created_by(label, labels)
      }

      labels[it.duplicate].copies.get(original) else fail error.conflict(
        "that duplicate made no copy of object {original}",
        code: "no_such_object",
      )
    }
  }
}

fn created_by(label: Str, labels: Labels) -> Int {
  labels[label].id else panic("only a step that creates an object has a label")
}
