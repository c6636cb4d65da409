// The calls that the dealer makes to the course server. README.md describes the API. Each
// function claims what it sends and where, so that other claims can stop at these functions.
import error
import json { Json }
import system
import web
import ./course { AnswerSheet, Handout }
import ./templates { AssignmentName }

// One assignment's part of the server.
pub type Server { api: web.Client, pub readonly assignment: Text }

pub fn Server.new(api: web.Client, assignment: AssignmentName) -> Server {
  claim result.assignment == web.path_safe(assignment)

  Server {
    api: web.Client { ..api, timeout: 30s, retry: web.Retry {} },
    assignment: web.path_safe(assignment),
  }
}

// Returns what the server holds for this student, or none if they haven't been dealt anything.
pub fn Server.handout(self, student: Str) -> Handout? {
  claim before web.Client.request(api, path, call) {
    @is_call(api, path, call, "GET", :datasets(student)) and is_fresh_look(call)
  }

  claim if succeeds and result is some(held) {
    last web.Client.request returned response and reply_as<Handout>(response) == held
  }

  call = web.Request { headers: [("cache-control", "no-cache")], max_body: system.no_limit }
  response = @api.request(
    "/assignments/{@assignment}/datasets/{web.path_safe(student)}",
    call,
  ) catch error.Error { cause: :missing, .. } {
    return none
  }

  response.parse_json<Handout>()
}

// Never replaces a handout. Returns false if the student has one already, which may be from an
// earlier attempt of this call whose reply was lost.
pub fn Server.add_handout(self, handout: Handout) -> Bool {
  claim before web.Client.request(api, path, call) {
    @is_call(api, path, call, "PUT", :datasets(handout.student))
      and call.headers.has(("if-none-match", "*"))
      and call.body is :json(body)
      and json.spells(body, handout)
  }

  claim if succeeds { result == web.Client.request returned _ }

  body = json.encode(handout)
  call = web.Request { method: "PUT", headers: [("if-none-match", "*")], body: :json(body) }
  student = web.path_safe(handout.student)
  _ = @api.request(
    "/assignments/{@assignment}/datasets/{student}",
    call,
  ) catch error.Error { code: "412", .. } {
    return false
  }

  true
}

// While a window is closing, the server may still take submissions.
pub type Window = open | closing | closed

data WindowReply is Json { state: Window }

pub fn Server.window(self) -> Window {
  claim before web.Client.request(api, path, call) {
    @is_call(api, path, call, "GET", :window) and is_fresh_look(call)
  }

  claim if succeeds {
    last web.Client.request returned response
      and reply_as<WindowReply>(response) == WindowReply { state: result }
  }

  call = web.Request { headers: [("cache-control", "no-cache")] }
  @api.request("/assignments/{@assignment}/window", call).parse_json<WindowReply>().state
}

// Success only means that the server took the request. `window` says when it has taken effect.
pub fn Server.request_close(self) {
  claim before web.Client.request(api, path, call) {
    @is_call(api, path, call, "POST", :close) and call.body is :empty
  }

  call = web.Request { method: "POST", effect: :repeatable }
  _ = @api.request("/assignments/{@assignment}/window/close", call)
}

data AnswerKey is Json { students: List<AnswerSheet> }

// This isn't retried, because the window could be reopened between two attempts. The effect has to
// say so, since the connection pool may resend a repeatable call within one `Http.send`.
pub fn Server.put_key(self, take sheets: List<AnswerSheet>) {
  claim before web.Client.request(api, path, call) {
    @is_call(api, path, call, "PUT", :key)
      and call.effect is :once
      and call.body is :json(body)
      and json.spells(body, AnswerKey { students: old sheets })
  }

  claim web.Http.send.calls.size <= 1
  claim if succeeds { web.Client.request returned _ }

  body = json.encode(AnswerKey { students: sheets })
  call = web.Request { method: "PUT", body: :json(body), effect: :once }
  _ = @api.request("/assignments/{@assignment}/answer-key", call)
}

// ## Terms for the claims

type Resource = datasets(student: Str) | window | close | key

// Only claims use this. It's ordinary code because a claim can't write out a Url.
fn documented_path(assignment: Str, resource: Resource) -> Url {
  match resource {
    :datasets(student) => "/assignments/{assignment}/datasets/{web.path_safe(student)}"
    :window => "/assignments/{assignment}/window"
    :close => "/assignments/{assignment}/window/close"
    :key => "/assignments/{assignment}/answer-key"
  }
}

spec fn Server.is_call(
  self,
  api: web.Client,
  path: Url,
  call: web.Request,
  method: Str,
  resource: Resource,
) -> Bool {
  identical(api.site, @api.site)
    and call.method == method
    and path == documented_path(@assignment, resource)
}

// A cache on the way could otherwise say "closed" of a window that has been reopened.
spec fn is_fresh_look(call: web.Request) -> Bool {
  call.body is :empty and call.headers.has(("cache-control", "no-cache"))
}

spec fn reply_as<T: Json + Owned>(response: web.Response) -> T? {
  json.try_decode<T>(try (response.body.strip_prefix("\u{feff}") else response.body).utf8())
}
