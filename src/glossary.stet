// The approved wording check, which asks the glossary service. README.md describes its API.
import backoff
import json { Json }
import web
import ./connections

pub type Attempts = Int where it >= 1
pub type Glossary { api: web.Client, timeout: Duration, attempts: Attempts }

// Makes one task's calls to the glossary, one at a time.
pub type Caller { glossary: Glossary, was_last_call_answered: Bool = false }

// A term in a cue that isn't approved, and what to write instead if the glossary says.
pub data Term is Json { term: Text, approved: Text? }

pub type Answer = answered(unapproved: List<Term>) | unanswered(reason: Text) | not_asked

data Question is Json { language: Text, text: Text }

// `unapproved` has no default, so that a reply such as {} isn't taken for approval.
data Reply is Json { unapproved: List<Term> }

type CallFailure { reason: Text, may_retry: Bool = true, retry_after: Duration = 0s }

const first_retry_delay = 200ms

// This caps Retry-After too, so that the service can't hold up a canceled language for hours.
const max_retry_delay = 30s

// `timeout` limits each attempt. The client's own retries aren't used, because they wouldn't repeat
// a call whose reply is garbled.
pub fn at(url: Url, timeout: Duration, attempts: Attempts) -> Glossary {
  Glossary { api: web.Client { site: web.site(url) }, timeout, attempts }
}

pub fn Caller.new(take glossary: Glossary) -> Caller { Caller { glossary } }

// A first call, or one after a failure, is likely to need a new connection and so waits for its
// turn. An answer usually leaves one to reuse, so a healthy language isn't slowed.
pub fn Caller.wait_for_turn(self) {
  if not @was_last_call_answered { connections.wait_for_turn(@glossary.timeout) }
}

// Call `wait_for_turn` first. This waits only before retries, so that a cue can still be left
// unasked when its first turn comes.
pub fn Caller.check(edit self, language: Str, text: Str) -> Answer {
  // Every call asks about this text in this language, within the editor's timeout.
  claim before web.Client.send(api, path, request) {
    api == old @glossary.api
      and request.timeout == old @glossary.timeout
      and path == "/check"
      and request.method == "POST"
      and request.body is :json(body)
      and json.spells(body.bytes, Question { language, text })
  }

  // An answer is never made up. It's what the service said, in a whole response with status 200.
  claim if result is :answered(terms) {
    any web.Client.send(_, _, _) returned :response(response) {
      response.status == 200 and not response.truncated and terms_in(response.body) == terms
    }
  }

  // Nor is one thrown away.
  claim if result is :unanswered(_) {
    every web.Client.send(_, _, _) returned sent {
      not (sent is :response(response)
        and response.status == 200
        and not response.truncated
        and terms_in(response.body) is not none)
    }
  }

  // There's always an attempt, but no more than the editor allows. Within one, the client sends the
  // call again if a reused connection closes before any reply.
  claim 1 <= web.Client.send.calls.size <= old @glossary.attempts
  claim result is not :not_asked
  claim identical(@glossary, old @glossary)

  question = json.encode(Question { language, text })
  var retries = backoff.Backoff.new(@glossary.attempts, first_retry_delay, max_retry_delay)
  loop {
    terms = @glossary.ask(question) catch failure {
      @was_last_call_answered = false
      if failure.may_retry and retries.wait(at_least: failure.retry_after) {
        @wait_for_turn()
        continue
      }

      return :unanswered(failure.reason)
    }

    @was_last_call_answered = true
    return :answered(terms)
  }
}

fn Glossary.ask(self, question: Str) -> List<Term> {
  // With `truncate_body`, an error's Retry-After is kept even if its body breaks off. A body that
  // ends by the connection closing may have been cut short, but then it isn't a whole JSON object.
  request = web.Request {
    method: "POST",
    body: :json(question),
    timeout: @timeout,
    effect: :reads,
    truncate_body: true,
    allow_close_delimited: true,
  }

  sent = @api.send("/check", request)
  :response(response) = sent else fail broken_call(sent)

  if response.status != 200 {
    fail CallFailure {
      reason: "status {response.status}",
      may_retry: is_temporary(response.status),
      retry_after: response.retry_after(Clock.now(), max_retry_delay) else 0s,
    }
  }

  if response.truncated { fail CallFailure { reason: "the reply was cut short" } }
  terms_in(response.body) else fail CallFailure { reason: "unreadable reply" }
}

// The client's own words for some failures name its defaults and its settings, which aren't the
// editor's.
fn broken_call(sent: web.SendResult) -> CallFailure {
  if sent.status() is some(status) and status != 200 {
    return CallFailure { reason: "status {status}", may_retry: is_temporary(status) }
  }

  reason = match sent {
    :truncated(_, :timed_out | :stalled | :out_of_time) => "the reply didn't finish in time"
    :truncated(_, :unmarked_end) => "the reply was cut short"
    :too_large(_, _) => "the reply was too large"
    :not_sent(:timed_out) => "no connection in time"
    else => sent.describe()
  }

  CallFailure { reason }
}

fn terms_in(body: [u8]) -> List<Term>? {
  // The terms are those of a whole JSON reply that lists them.
  claim if result is some(unapproved) { json.means(body, Reply { unapproved }) }

  // Every such reply is read, however long it is and whatever else it has.
  claim every reply: Reply {
    if body.utf8() is some(text) and json.means(text, reply) { result is not none }
  }

  json.try_decode<Reply>(try body.utf8())?.unapproved
}

// Any other status refuses the question itself, so asking again would get the same.
fn is_temporary(status: u16) -> Bool { status is 408 | 429 | 500..=599 }
