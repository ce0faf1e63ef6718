// Whether a command goes on past a sealed filter that it can't read, and which it has warned of.
import io
import ./damage { Damaged }

pub type Tolerance { pub readonly keeps_going: Bool, warned_of: Set<Text> = Set() }
  claim @keeps_going or @warned_of.is_empty()

pub fn Tolerance.new(keeps_going: Bool) -> Tolerance { Tolerance { keeps_going } }

pub fn Tolerance.has_warned(self) -> Bool { not @warned_of.is_empty() }

// Passes on the failure to read the named filter, unless the command is to go on. The caller then
// has to hide whatever the filter may have held.
//
// The failure may be of either type, and no parameter can have two. So it comes as a function that
// fails with it, as in `() => fail failure`.
pub fn Tolerance.excuse(edit self, name: Str, raise: fn() fails Damaged | io.Error) {
  // A file is warned of just the first time that it's excused.
  claim every other: Text {
    @warned_of.has(other)
      == ((old @warned_of).has(other) or (other == name and io.print_error called))
  }

  claim io.print_error.calls.size <= 1
  claim before io.print_error(_) { not (old @warned_of).has(name) }

  raise() catch failure {
    if not @keeps_going { fail failure }
    if failure is io.Error(e) and not is_damage(e) { fail failure }
    if @warned_of.add(name) {
      io.print_error("seen: warning: {failure}, so pairs that can't be looked up in it are hidden")
    }
  }
}

// A bad sector is among the `other` errors.
fn is_damage(error: io.Error) -> Bool { error.reason is :other | :missing | :is_folder | :not_file }
