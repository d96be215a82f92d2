// Starts the built server and signs in to it, for the scripts in this folder.
import exec
import json { Json }
import settings
import web

data Joined is Json { token: Text }
pub data Saved is Json { id: Text }
data Inbox is Json { items: List<Saved> }

// Meg is its manager.
pub fn start() -> exec.Child {
  program = settings.program("PROGRAM") else panic("PROGRAM isn't set")
  options = exec.Start {
    output: :pipe,
    overrides: exec.any_environment(),
    settings: [
      exec.EnvVar { name: "ADMIN_NAME", value: "meg" },
      exec.EnvVar { name: "ADMIN_PASSWORD", value: "a long password" },
    ],
  }

  :started(server) = exec.start(program, options) else panic("the server didn't start")
  if Exec.stream(server, :output)?.next() is none { panic("the server didn't start") }
  server
}

pub fn stop(server: exec.Child) {
  if exec.stop(server, :term, 10s) is not :exited(0) { panic("the server didn't stop cleanly") }
}

// `route` is "join" or "login".
pub fn sign_in(route: Str, name: Str) -> web.Client {
  url = settings.url("URL") else panic("URL isn't set")
  var api = web.Client { site: web.site(url) }
  login = json.object().put("name", name).put("password", "a long password").finish()
  api.auth = web.bearer_from_secret(copy api.post_json<Joined>("/{route}", login).token, url)
  api
}

pub fn new_agent(name: Str) -> web.Client {
  agent = sign_in("join", name)
  _ = sign_in("login", "meg").request("/agents/{name}", web.Request { method: "PUT" })
  agent
}

pub fn open_requests(occupant: web.Client) -> List<Saved> {
  occupant.get_json<Inbox>("/inbox?status=requested").items
}
