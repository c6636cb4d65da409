test "every call stays below its own assignment, whatever that's called" {
  (name, in_path) = each(("week-3", "week-3"), ("week 3?", "week%203%3F"), ("../x", "~~2e2e2f78"))
  server = Server(web.Client { site: web.site("http://course") }, AssignmentName(name))
  var http = web.FakeHttp {
    replies: [
      web.reply(404),
      web.reply(201),
      web.reply(202),
      web.reply(200, `{"state": "closed"}`),
      web.reply(200),
    ],
  }

  with web.Http = edit http {
    expect server.handout("ann") is none
    expect server.add_handout(Handout { student: "ann", datasets: [] })
    server.request_close()
    expect server.window() is :closed
    server.put_key([])
  }

  expect http.sent.map(request => "{request.method} {request.url}") == [
    "GET http://course/assignments/{in_path}/datasets/ann",
    "PUT http://course/assignments/{in_path}/datasets/ann",
    "POST http://course/assignments/{in_path}/window/close",
    "GET http://course/assignments/{in_path}/window",
    "PUT http://course/assignments/{in_path}/answer-key",
  ]
}
