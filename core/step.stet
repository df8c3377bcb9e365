// The steps of a reorganization, and why one may be refused.

pub type Step =
  | move(level: Text, under: Text?)  // With none, it goes to the top.
  | remove(Text)
  | merge(level: Text, into: Text)  // What's directly under it moves, and then it's removed.

// The level that's moved, removed or merged away.
pub fn Step.level(self) -> Str {
  match self {
    :move(level, _) | :remove(level) | :merge(level, _) => level
  }
}

// The level that others are put under, if there is one.
pub fn Step.destination(self) -> Str? {
  match self {
    :move(_, under) => under
    :remove(_) => none
    :merge(_, into) => into
  }
}

// The level that's gone after this step, if there is one.
pub fn Step.removed(self) -> Str? {
  match self {
    :move(_, _) => none
    :remove(level) | :merge(level, _) => level
  }
}

pub type Reason = unknown_level(Text) | under_itself(Text) | has_children(Text)

// The first step that can't be taken, counted from 1. The reorganization has changed nothing.
pub data Refusal { step: Int, reason: Reason }

Reason is Shown {
  fn text(self) -> Text {
    match self {
      :unknown_level(name) => "there's no level named \"{name}\""
      :under_itself(name) => "\"{name}\" would be under itself"
      :has_children(name) => "\"{name}\" has levels under it"
    }
  }
}

Refusal is Shown {
  fn text(self) -> Text { "step {@step}: {@reason}" }
}
