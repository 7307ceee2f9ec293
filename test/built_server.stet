// Starts, calls and stops the built server, for the scripts here and in slow/.
import exec
import json
import settings
import web

const admin_token = "the-administrators-token"

pub fn start() -> exec.Child { start_with([]) }

pub fn start_with(variables: [exec.Variable]) -> exec.Child {
  start_program(settings.program("PROGRAM") else panic("PROGRAM isn't set"), variables)
}

// Starts a server, and waits until it says that it's ready.
pub fn start_program(program: exec.Command, variables: [exec.Variable]) -> exec.Child {
  options = exec.Start {
    output: :pipe,
    env: [exec.Variable { name: "ADMIN_TOKEN", value: admin_token }] + variables,
    overrides: exec.any_environment(),
  }

  :started(server) = exec.start(program, options) else panic("the server didn't start")
  if Exec.stream(server, :output)?.next() is none { panic("the server didn't start") }
  server
}

pub fn limited_to(memory: Str, folder: Str) -> List<exec.Variable> {
  [
    exec.Variable { name: "STET_MEMORY", value: memory },
    exec.Variable { name: "DATA", value: folder },
  ]
}

pub fn kill(server: exec.Child) {
  if exec.stop(server, :kill, 10s) is not :killed(_) { panic("the server wasn't killed") }
}

pub fn stop(server: exec.Child, time_limit: Duration = 10s) {
  if exec.stop(server, :term, time_limit) is not :exited(0) {
    panic("the server didn't stop cleanly")
  }
}

pub fn admin() -> web.Client { client(admin_token) }

fn client(token: Str) -> web.Client {
  url = settings.url("URL") else panic("URL isn't set")
  web.Client { site: web.site(url), auth: web.bearer_from_secret(copy token, url), timeout: 60s }
}

pub fn send(api: web.Client, method: Str, path: Url, body: Str) -> web.Response {
  request = web.Request {
    method,
    body: if body.is_empty() { :empty } else { :bytes("application/json", body) },
  }

  :response(response) = api.send(path, request) else panic("{method} got no response")
  response
}

pub fn call(api: web.Client, method: Str, path: Url, body: Str, status: Int) -> json.Doc {
  response = send(api, method, path, body)
  if response.status != status { panic("{method} got {response.status} and not {status}") }
  json.parse(if response.body.is_empty() { "null".bytes } else { response.body })
}

pub fn add_user(name: Str, role: Str) -> web.Client {
  user = json.object().put("name", name).put("role", role).finish()
  client(call(admin(), "POST", "/users", user, 201).at("token").text())
}
