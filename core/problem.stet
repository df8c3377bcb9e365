// A mistake in what the caller passed. A call that fails with one has changed nothing.

import ./restriction { Rule }

pub type Problem =
  | unknown_level(Text)
  | duplicate_level(Text)
  | unknown_setting(Text)
  | duplicate_setting(Text)
  | wrong_kind(expected: Text)
  | unknown_option(Text)
  | duplicate_option(Text)
  | unknown_rule(Rule)

Problem is Shown {
  fn text(self) -> Text {
    match self {
      :unknown_level(name) => "there's no level named \"{name}\""
      :duplicate_level(name) => "there's already a level named \"{name}\""
      :unknown_setting(name) => "there's no setting named \"{name}\""
      :duplicate_setting(name) => "there's already a setting named \"{name}\""
      :wrong_kind(expected) => "that doesn't apply to a {expected} setting"
      :unknown_option(name) => "the setting has no option named \"{name}\""
      :duplicate_option(name) => "the option \"{name}\" is listed twice"
      :unknown_rule(rule) => "there's no rule that {rule}"
    }
  }
}
