// The calls that the dealer makes to the course server. README.md describes the API.
import error
import json { Json }
import system
import web
import ./course { AnswerSheet, Handout }
import ./templates { AssignmentName }

// One assignment's part of the server.
pub type Server { api: web.Client, assignment: Text }

pub fn Server.new(api: web.Client, assignment: AssignmentName) -> Server {
  Server {
    api: web.Client { ..api, timeout: 30s, retry: web.Retry {} },
    assignment: web.path_safe(assignment),
  }
}

// Returns what the server holds for this student, or none if they haven't been dealt anything.
pub fn Server.handout(self, student: Str) -> Handout? {
  call = web.Request { headers: [("cache-control", "no-cache")], max_body: system.no_limit }
  response = @api.request(
    "/assignments/{@assignment}/datasets/{web.path_safe(student)}",
    call,
  ) catch error.Error { cause: :missing, .. } {
    return none
  }

  response.parse_json<Handout>()
}

// Never replaces a handout. Returns false if the student has one already, which may be from an
// earlier attempt of this call whose reply was lost.
pub fn Server.add_handout(self, handout: Handout) -> Bool {
  body = json.encode(handout)
  call = web.Request { method: "PUT", headers: [("if-none-match", "*")], body: :json(body) }
  student = web.path_safe(handout.student)
  _ = @api.request(
    "/assignments/{@assignment}/datasets/{student}",
    call,
  ) catch error.Error { code: "412", .. } {
    return false
  }

  true
}

// While a window is closing, the server may still take submissions.
pub type Window = open | closing | closed

data WindowReply is Json { state: Window }

pub fn Server.window(self) -> Window {
  call = web.Request { headers: [("cache-control", "no-cache")] }
  @api.request("/assignments/{@assignment}/window", call).parse_json<WindowReply>().state
}

// Success only means that the server took the request. `window` says when it has taken effect.
pub fn Server.request_close(self) {
  call = web.Request { method: "POST", effect: :repeatable }
  _ = @api.request("/assignments/{@assignment}/window/close", call)
}

data AnswerKey is Json { students: List<AnswerSheet> }

// This isn't retried, because the window could be reopened between two attempts.
pub fn Server.put_key(self, take sheets: List<AnswerSheet>) {
  body = json.encode(AnswerKey { students: sheets })
  call = web.Request { method: "PUT", body: :json(body) }
  _ = web.Client { ..@api, retry: none }.request("/assignments/{@assignment}/answer-key", call)
}
