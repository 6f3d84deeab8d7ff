// Whom lost days or a make-up day are for: the whole school, or some of its classes.
//
// That's saved and sent as a list of the classes, which is empty for the whole school. Ask these
// functions, and don't test the list, since it's easy to take "no classes" for "nobody".

// The classes' ids, or their names if it's for showing.
pub type Scope = List<Text>

pub const whole_school: Scope = []

// Naming every class isn't the same, since that leaves out any that's added later.
pub fn is_whole_school(scope: Scope) -> Bool { scope.is_empty() }

pub fn covers(scope: Scope, class_id: Str) -> Bool { is_whole_school(scope) or scope.has(class_id) }

pub type Remainder = unchanged | some_classes(Scope) | nobody

// What's left when a class is removed. Losing its last class doesn't make it the whole school.
pub fn without(scope: Scope, class_id: Str) -> Remainder {
  if not scope.has(class_id) { return :unchanged }
  rest = scope.filter(other => other != class_id)
  if rest.is_empty() { :nobody } else { :some_classes(rest) }
}

pub fn text(class_names: Scope) -> Text {
  if is_whole_school(class_names) { "Whole school" } else { class_names.join(", ") }
}

test without {
  whole_school, "9A" => :unchanged
  ["9B"], "9A"       => :unchanged
  ["9A", "9B"], "9A" => :some_classes(["9B"])
  ["9A"], "9A"       => :nobody
}
