// Reads a script's command line.

pub fn numbers() -> List<Int> {
  Env.args().map(argument => argument.to_int() else panic("each argument is a number"))
}
