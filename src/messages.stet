// Everything that the command says goes to standard error, after its name.
import system

pub const command_name = "overlap-add"

pub fn say(message: Str) { Log.line(system.unquoted_line("{command_name}: {message}")) }
