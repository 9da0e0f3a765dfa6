import ./connections { Opening }

with Opening = connections.Backlog.new()

const approval = `{"unapproved":[]}`

// Returns the answer after these replies, and the number of calls that it took.
fn check_with(replies: List<web.SendResult>) -> (Answer, Int) {
  var http = web.FakeHttp { replies }
  var caller = Caller.new(at("https://glossary.example", 2s, 3))
  answer = with Http = edit http { caller.check("en", "Hi") }
  (answer, http.sent.size)
}

test "the service's terms are passed on" {
  body = `{"unapproved":[{"term":"lazer","approved":"laser"},{"term":"darn"}],"version":7}`
  terms: List<Term> = [
    Term { term: "lazer", approved: "laser" },
    Term { term: "darn", approved: none },
  ]
  expect check_with([web.reply(200, body)]) == (:answered(terms), 1)
}

test "the question has the cue's text and language, as README.md spells them" {
  var http = web.FakeHttp { replies: [web.reply(500), web.reply(200, approval)] }
  var caller = Caller.new(at("https://glossary.example/v1", 2s, 3))
  with Http = edit http { _ = caller.check("fr", "\"Où\"\n?") }

  expect http.sent.size == 2
  for request in http.sent {
    expect request.url == "https://glossary.example/v1/check"
    expect request.body == `{"language":"fr","text":"\"Où\"\n?"}`.bytes
  }
}

test "a slow or failed call is retried" {
  failure = each(
    web.SendResult.timed_out,
    web.SendResult.truncated(200, :timed_out),
    web.SendResult.truncated(200, :ended_early),
    web.SendResult.truncated(503, :timed_out),
    web.SendResult.lost(:no_response),
    web.reply(408),
    web.reply(429),
    web.reply(500),
    web.reply(599),
    web.reply(200, "<html>"),
  )
  expect check_with([failure, failure, web.reply(200, approval)]) == (:answered([]), 3)
}

test "after the last attempt, the reason is the last one's" {
  expect check_with([:timed_out, web.reply(500), web.reply(503), web.reply(200, approval)])
    == (:unanswered("status 503"), 3)
}

test "a reply that doesn't list the unapproved terms isn't approval" {
  reply = web.reply(
    200,
    each("", "\{}", "[]", `{"unapproved":null}`, `{"unapproved":[{}]}`, `{"unapproved":[`),
  )
  expect check_with([reply, reply, reply]) == (:unanswered("unreadable reply"), 3)
}

test "a reply that's too long to read isn't approval, however it begins" {
  reply = web.reply(200, approval + " ".repeat(web.Request {}.max_body))
  expect check_with([reply, reply, reply]) == (:unanswered("the reply was cut short"), 3)
}

test "a refusal isn't retried, whatever its body says" {
  status: u16 = each(202, 302, 400, 404)
  expect check_with([web.reply(status, approval)]) == (:unanswered("status {status}"), 1)
}

test "a refusal isn't retried, even if its body never finishes" {
  expect check_with([:truncated(404, :timed_out)]) == (:unanswered("status 404"), 1)
}

test "the reason for a timeout doesn't name a default that isn't the editor's" {
  stalled = web.SendResult.truncated(200, each(web.Truncation.timed_out, :stalled, :out_of_time))
  expect broken_call(stalled).reason == "the reply didn't finish in time"
  expect broken_call(:not_sent(:timed_out)).reason == "no connection in time"
}

// Each way that this program's calls can break. It has no proxy, rate limit or credential.
fn broken_calls() -> List<web.SendResult> {
  cuts: List<web.Truncation> = [
    :ended_early,
    :bad_framing,
    :bad_headers,
    :unmarked_end,
    :timed_out,
    :stalled,
    :out_of_time,
    :early_success,
  ]
  unsent: List<web.NotSent> = [
    :denied,
    :refused(:no_such_host),
    :timed_out,
    :untrusted(:chain),
    :tls_mismatch,
    :tls_unavailable,
    :peer_closed,
    :too_many,
    :needs_client_certificate,
  ]
  others: List<web.SendResult> = [
    :timed_out,
    :lost(:no_response),
    :lost(:bad_headers),
    :lost(:early_success(200)),
  ]
  others
    + web.TooLarge.all.map(limit => web.SendResult.too_large(200, limit))
    + cuts.map(cut => web.SendResult.truncated(200, cut))
    + unsent.map(cause => web.SendResult.not_sent(cause))
}

test "however a call breaks, its reason names nothing like max_body or Request.timeout" {
  reasons = broken_calls().map(sent => broken_call(sent).reason)
  signs = ["_", "Request.", "Network.", "Client."]
  expect reasons.filter(reason => signs.any(sign => reason.contains(sign))).is_empty()
}

test "only the statuses that README.md lists are retried" {
  retried = List.filled_by(600, status => u16(status)).filter(status => is_temporary(status))
  expect retried == [408, 429] + List.filled_by(100, index => u16(500 + index))
}
