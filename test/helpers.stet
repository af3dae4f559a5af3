// What the scripts share: starting the built server, and calling it as its admin.
import exec
import json { Json }
import settings
import web

const max_reply = 64 << 20

data Login is Json { name: Text, password: Text }
data Session is Json { token: Text }
pub data Rule is Json { when: List<Text> = [], unless: List<Text> = [], then: Text }
pub data Filter is Json { up_to: Text, muted: List<Text> }
pub data Work is Json { title: Text, tags: List<Text>, label: Text }

const admin = Login { name: "admin", password: "a long password" }

pub fn start() -> exec.Child {
  program = settings.program("PROGRAM") else panic("PROGRAM isn't set")
  options = exec.Start {
    output: :pipe,
    env: [
      exec.Variable { name: "ADMIN_NAME", value: admin.name },
      exec.Variable { name: "ADMIN_PASSWORD", value: admin.password },
    ],
    overrides: exec.any_environment(),
  }

  :started(server) = exec.start(program, options) else panic("the server didn't start")
  if Exec.stream(server, :output)?.next() is none { panic("the server didn't start") }
  server
}

pub fn log_in() -> web.Client {
  url = settings.url("URL") else panic("URL isn't set")
  var api = web.Client { site: web.site(url) }
  api.auth = web.bearer_from_secret(api.post_json<Session>("/login", json.encode(admin)).token, url)
  api
}

pub fn id(number: Int) -> Text { "t{number}".pad_end(64, '_') }

pub fn ids(from: Int, count: Size) -> List<Text> {
  List.filled_by(count, i => id(max(from + i, 0)))
}

pub fn send(api: web.Client, method: Str, path: Url, body: Text) -> web.Response {
  request = web.Request {
    method,
    body: :bytes("application/json", body.bytes),
    max_body: max_reply,
    timeout: 60s,
  }

  :response(response) = api.send(path, request) else panic("{method} got no response")
  response
}

pub fn call(api: web.Client, method: Str, path: Url, body: Text, status: Int) -> json.Doc {
  response = send(api, method, path, body)
  if response.status != status { panic("{method} got {response.status}, and not {status}") }
  json.parse(response.body)
}

pub fn check(holds: Bool, what: Str) {
  if not holds { panic("it's not true that {what}") }
}
