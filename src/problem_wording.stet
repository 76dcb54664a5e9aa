// How problems are put into words, on the screen and in the export.
part of problems

pub fn Subject.label(self) -> Text {
  match self {
    :key => "(key)"
    :record => "(record)"
    :new_field(name) | :old_field(name) => name
    :old_part(name, part) => "{name} {part}"
  }
}

pub fn Kind.label(self) -> Str {
  match self {
    :collision => "different keys become equal"
    :unreadable => "doesn't fit the old layout"
    :refused(refusal) => refusal.text
    :lost(loss) => loss.text
    :merged => "different values merged"
    :repeated_key => "old key is repeated"
    :left_behind => "not carried over"
  }
}

pub fn explain(misfit: Misfit, plan: Mapping) -> Text {
  match misfit {
    :wrong_length(length) =>
      "has {length.with_noun("character", "characters")}, not {plan.old_length()}"
    :split_character(field) => "{field} ends inside a character"
  }
}
