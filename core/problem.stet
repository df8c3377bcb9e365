// A mistake in what the caller passed. A call that fails with one has changed nothing.

pub type Problem = wrong_kind(expected: Text) | unknown_option(Text) | duplicate_option(Text)

Problem is Shown {
  fn text(self) -> Text {
    match self {
      :wrong_kind(expected) => "that doesn't apply to a {expected} setting"
      :unknown_option(name) => "the setting has no option named \"{name}\""
      :duplicate_option(name) => "the option \"{name}\" is listed twice"
    }
  }
}
