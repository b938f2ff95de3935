// What the benchmarks share: reading their arguments, and stopping at a wrong answer.

// Each argument as a whole number, or none where it's negative or isn't a number.
pub fn arguments() -> List<Size?> { Env.args().map(arg => Size.of(try arg.to_int())) }

// Says what arguments to give, and returns the exit code for wrong ones.
pub fn usage(wanted: LogLine) -> u8 {
  Log.line("give {wanted}")
  2
}

// A benchmark that fails with this logs it, and exits with 1.
pub data WrongAnswer { what: LogLine }

pub WrongAnswer is Shown {
  fn text(self) -> LogLine { "{@what} is wrong" }
}

pub fn check(what: LogLine, is_right: Bool) {
  if not is_right { fail WrongAnswer { what } }
}
