// A check of the built server, for what a simulation can't show: real sockets and files, and speed.
// It runs in an empty folder, with the program's path in PROGRAM and its address in URL.
import exec
import json { Json }
import settings
import web

data Session is Json { token: Text }
data Counts is Json { added: Int, replaced: Int }

// Starts the server, and waits until it says that it's ready.
fn start() -> exec.Child {
  program = settings.program("PROGRAM") else panic("PROGRAM isn't set")
  options = exec.Start {
    output: :pipe,
    error: :inherit,
    overrides: exec.any_environment(),
    settings: [
      exec.EnvVar { name: "ADMIN_NAME", value: "boss" },
      exec.EnvVar { name: "ADMIN_PASSWORD", value: "boss password" },
    ],
  }

  :started(server) = exec.start(program, options) else panic("the server didn't start")
  if Exec.stream(server, :output)?.next() is none { panic("the server didn't start") }
  server
}

fn main() {
  url = settings.url("URL") else panic("URL isn't set")
  var api = web.Client { site: web.site(url) }, server = start()
  token = api.post_json<Session>("/login", `{"name":"boss","password":"boss password"}`).token
  api.auth = web.bearer_from_secret(copy token, url)
  _ = api.post_json<Counts>("/hierarchies/regions", `{"nodes":[{"code":"au","name":"Australia"}]}`)

  // The region is really on the disk.
  _ = exec.stop(server, :kill, 0s)
  server = start()
  again = api.post_json<Counts>("/hierarchies/regions", `{"nodes":[{"code":"au","name":"Oz"}]}`)
  if again.replaced != 1 { panic("the region is lost") }

  if exec.stop(server, :term, 10s) is not :exited(0) { panic("the server didn't stop cleanly") }
}
