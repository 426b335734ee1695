// Starts the built server for test/run.stet and slow/flood.stet. Its path is in PROGRAM.
import exec
import settings

pub const admin_name = "boss"
pub const admin_password = "a long password"

// Returns once the server says that it's ready.
pub fn start(more_settings: List<exec.EnvVar> = []) -> exec.Child {
  program = settings.program("PROGRAM") else panic("PROGRAM isn't set")
  admin = [
    exec.EnvVar { name: "ADMIN_NAME", value: admin_name },
    exec.EnvVar { name: "ADMIN_PASSWORD", value: admin_password },
  ]

  options = exec.Start {
    output: :pipe,
    error: :discard,
    overrides: exec.any_environment(),
    settings: more_settings + admin,
  }

  :started(server) = exec.start(program, options) else panic("the server didn't start")
  if Exec.stream(server, :output)?.next() is none { panic("the server didn't start") }
  server
}
