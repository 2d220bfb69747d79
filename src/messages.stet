// Everything that the command says goes to standard error, after its name.

pub fn say(message: LogLine) { Log.line("overlap-add: {message}") }
