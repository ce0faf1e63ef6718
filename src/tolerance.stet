// Whether a command goes on past a sealed filter that it can't read, and which it has warned of.
import io
import ./damage { Damaged }

pub type Tolerance { pub readonly keeps_going: Bool, warned_of: Set<Text> = Set() }

pub fn Tolerance.new(keeps_going: Bool) -> Tolerance { Tolerance { keeps_going } }

pub fn Tolerance.has_warned(self) -> Bool { not @warned_of.is_empty() }

// `raise` fails as a read of the named filter did. This passes the failure on, unless the command
// is to go on. The caller then has to hide whatever the filter may have held.
pub fn Tolerance.excuse(edit self, name: Str, raise: fn() fails Damaged | io.Error) {
  raise() catch failure {
    if not @keeps_going { fail failure }
    if failure is io.Error(e) and not is_damage(e) { fail failure }
    if @warned_of.add(name) {
      io.print_error("seen: warning: {failure}, so pairs that can't be looked up in it are hidden")
    }
  }
}

// A bad sector is among the `other` errors.
pub fn is_damage(error: io.Error) -> Bool {
  error.reason is :other | :missing | :is_folder | :not_file
}
