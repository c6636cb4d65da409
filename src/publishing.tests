// These tests script a course server's bytes and timing, to delay, reject or garble the close.
import client
import fake_net
import json
import settings { Secret }
import test_peers { Step, with_peers }
import web { Http }
import ./fixtures { test_secret, week_3 }
import ./stops { Reason }
import ./templates

with fake_net, Http = client.new_pool(quiet: true)

data Reply { status: Int = 200, body: Text = "", after_ms: Int = 10 }

fn state(name: Str) -> Reply { Reply { body: "\{\"state\": \"{name}\"\}" } }

// `windows` has the replies to each look at the window, and its last one is repeated.
data Script {
  windows: List<Reply>,
  close: Reply = Reply {},
  key: Reply = Reply {},
  is_dealt_again: Bool = false,  // just after the first look at the datasets
}

// `calls` names each call after those for the datasets, and `stopped` is none for a success.
data Run { stopped: Reason?, calls: Text }

// Runs `publish --close --wait 12s`, which looks at the window once before the close, and up to
// four times after it. Once it's closed, it checks the data again and then looks once more.
fn publish_against(script: Script) -> Run {
  class = Course(test_secret(), ["ann"], templates.parse(week_3().replace("9999", "9")))
  server = Server(web.Client { site: web.site("http://course:80") }, "week-3")
  dealt_again = Course(Secret.of("other"), class.students, class.assignment).handout("ann")
  var held = class.handout("ann"), calls = List<Text>()
  outcome = with_peers(
    10m,
    [test_peers.Server { port: 80 }],
    [],
    (_, received) => {
      request = test_peers.read_http_message(edit received) else return []
      if request.starts_with("GET /assignments/week-3/datasets/ann ") {
        body = json.encode(held)
        if script.is_dealt_again { held = dealt_again }
        return steps(Reply { body })
      }

      (call, reply) = if request.starts_with("POST /assignments/week-3/window/close ") {
        ("close", script.close)
      } else if request.starts_with("PUT /assignments/week-3/answer-key ") {
        ("key", script.key)
      } else {
        expect request.starts_with("GET /assignments/week-3/window ")
        ("look", script.windows[min(calls.count(call => call == "look"), script.windows.size - 1)])
      }

      calls.push(call)
      steps(reply)
    },
    () => stop_reason(server, class),
  )

  Run { stopped: outcome.result else panic("publish ends"), calls: calls.join(" ") }
}

fn steps(reply: Reply) -> List<Step> {
  test_peers.response_steps(reply.after_ms, reply.status, reply.body)
}

fn stop_reason(server: Server, class: Course) -> Reason? {
  publish(server, class, true, 12s) catch e { return e.reason }
  none
}

test "the key waits for a close that's answered late, and takes effect later still" {
  script = Script {
    windows: [state("open"), state("open"), state("closing"), state("closed")],
    close: Reply { status: 202, after_ms: 25_000 },
  }

  expect publish_against(script)
    == Run { stopped: none, calls: "look close look look look look key" }
  expect any Http.send(url, _, _) returned _ { Str(url).ends_with("/answer-key") }

  // By the time the key is sent, the close has been answered and the window is said to be closed.
  expect before Http.send(url, _, _) {
    if Str(url).ends_with("/answer-key") {
      any Http.send(earlier, _, _) returned :ok(:response(_)) {
        Str(earlier).ends_with("/window/close")
      }
        and any Http.send(_, _, _) returned :ok(:response(reply)) {
          reply.body == state("closed").body.bytes
        }
    }
  }
}

test "a close that's rejected gets no key" {
  script = Script { windows: [state("open")], close: Reply { status: each(302, 403, 409, 500) } }
  expect publish_against(script) == Run { stopped: :server_failed, calls: "look close" }
}

test "a close that's never answered in time gets no key" {
  script = Script { windows: [state("open")], close: Reply { after_ms: 40_000 } }
  expect publish_against(script)
    == Run { stopped: :server_failed, calls: "look close close close close" }
}

test "a close that's accepted but never takes effect gets no key" {
  script = Script {
    windows: [state("open"), state(each("open", "closing"))],
    close: state("closed"),
  }

  expect publish_against(script)
    == Run { stopped: :not_closed, calls: "look close look look look look" }
}

test "a reply that doesn't plainly say closed confirms nothing" {
  unclear = each(
    Reply {},
    Reply { body: "\{\}" },
    Reply { body: "<p>closed</p>" },
    state("closed?"),
    Reply { ..state("closed"), status: 500 },
  )
  expect publish_against(Script { windows: [state("open"), unclear] })
    == Run { stopped: :server_failed, calls: "look close look look look look" }
}

test "the wait outlasts an outage, but ends at a refusal" {
  expect publish_against(Script {
    windows: [state("closing"), Reply { status: 500 }, state("closed")],
  }) == Run { stopped: none, calls: "look look look look key" }

  expect publish_against(Script {
    windows: [state("closing"), Reply { status: each(401, 403, 404) }, state("closed")],
  }) == Run { stopped: :server_failed, calls: "look look" }
}

test "a window that's reopened while the data is checked again gets no key" {
  script = Script { windows: [state("closing"), state("closing"), state("closed"), state("open")] }
  expect publish_against(script)
    == Run { stopped: :not_closed, calls: "look look look look look look" }
}

test "data that's dealt again while the answers are worked out gets no key" {
  run = publish_against(Script { windows: [state("closed")], is_dealt_again: true })
  expect run == Run { stopped: :data_differs, calls: "look look" }
}

test "data that's dealt again while the server is slow to close gets no key" {
  script = Script {
    windows: [state("open"), state("closed")],
    close: Reply { after_ms: 25_000 },
    is_dealt_again: true,
  }

  expect publish_against(script) == Run { stopped: :data_differs, calls: "look close look" }
}

test "a key that fails isn't sent again on the strength of an old confirmation" {
  script = Script { windows: [state("closed")], key: Reply { status: 503 } }
  expect publish_against(script) == Run { stopped: :server_failed, calls: "look look look key" }
}
