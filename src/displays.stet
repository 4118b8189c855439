// The names of displayed values. IPython keeps what its fifth run displayed as _ and as _5, and the
// recorder adds the mark _05 to say that those names depend on the count.
part of history

// What follows the underscore in such a name, which is nothing for _ itself.
fn Name.display_digits(self) -> Str? {
  digits = try @text.strip_prefix("_")
  if @kind == :variable and digits.bytes.all(byte => byte.is_digit()) { digits } else { none }
}

fn Name.is_for_display(self) -> Bool { @display_digits() is not none }

// The count that a mark stands for, which is 5 for _05.
fn Name.marked_count(self) -> Str? {
  count = try (try @display_digits()).strip_prefix("0")
  if count.is_empty() { none } else { count }
}

// IPython's count of runs, if this one was recorded and displayed a value. A run that predates
// `holders` also has a mark if it changed such a value.
fn Run.display_count(self) -> Str? {
  (try @changes.first_where(name => name.marked_count() is not none)).marked_count()
}

// The n of the Out[n] that the run displayed. A handwritten run has that too, with no mark.
pub fn Run.output_number(self) -> Int? {
  @own_changes().filter_map(name => (try name.display_digits()).parse_digits(10)).max()
}

// What its own changes would have been, had IPython given it this count.
pub fn Run.changes_as(self, count: Int) -> List<Name> {
  own = @display_count() else return @own_changes()
  @own_changes().map(name => if name.display_digits() == own {
    Name { kind: :variable, text: "_{count}" }
  } else if name.marked_count() == own {
    Name { kind: :variable, text: "_0{count}" }
  } else {
    name
  })
}
