// Keeps one language's failing calls from crowding another's out of the glossary.
//
// A call that fails loses its connection, so a language whose calls all fail keeps opening new
// ones. If the glossary is slow to take those, a healthy language's call would time out in the
// queue behind them. So that queue is kept short, and calls wait for their turn here, before their
// timeout starts.
//
// A turn doesn't wait for any reply, so a glossary that hangs holds nobody up.
import net { Net }
import semaphore { Semaphore }
import tasks
import tls { Tls }

// The last of these still beats the default timeout if the glossary takes 100 ms over each.
const max_opening = 16

// ## Taking turns

// The connections that all languages together are opening, and the calls that are waiting to.
pub type Backlog {
  size: Size = 0,
  moved_at: MonotonicTime? = none,  // When one last got through, or the first of these began.
  first_in_line: Semaphore,         // Only its holder watches `size`, so turns come in order.
}

// This can't have a default, since a Semaphore can only be made while the program runs.
pub shared port Opening = Backlog { add, remove, time_to_wait, line_up }

const shortened = tasks.Notify.new()

pub fn Backlog.new() -> Backlog { Backlog { first_in_line: Semaphore.new(1) } }

fn Backlog.line_up(edit self, request: semaphore.Request) -> semaphore.Response {
  @first_in_line.handle(request)
}

fn Backlog.add(edit self, now: MonotonicTime) {
  if @size == 0 { @moved_at = now }
  @size += 1
}

fn Backlog.remove(edit self, got_through: Bool, now: MonotonicTime) {
  if got_through { @moved_at = now }
  @size -= 1
  shortened.wake_all()
}

// Returns none if another connection may be opened now, because there's room or because the backlog
// hasn't moved for as long as `patience`.
fn Backlog.time_to_wait(self, patience: Duration, now: MonotonicTime) -> Duration? {
  if @size < max_opening { return none }

  left = patience - (now - try @moved_at)
  if left > 0s { left } else { none }
}

// Call this just before a call that's likely to need a new connection. `timeout` is the call's.
pub fn wait_for_turn(timeout: Duration) {
  // If the glossary takes no connections at all, each stays in the backlog for a whole timeout, and
  // waiting for those would only put off --give-up. A quarter of that adds little to a call, and by
  // default is still five times the 100 ms that `max_opening` allows a slow glossary.
  patience = timeout / 4

  semaphore.with_permit_from(
    request => Opening.line_up(request),
    () => {
      while tasks.may_wait() and Opening.time_to_wait(patience, Clock.monotonic()) is some(left) {
        _ = shortened.wait(left)
      }
    },
  ) catch _ {}  // The whole run is ending, so the call won't be sent either.
}

// ## Counting
// The HTTP client doesn't say when a call has its connection. So these providers count each of the
// two steps of opening one, and pass everything on unchanged.

fn counted<R: Owned>(step: fn() -> R, got_through: fn(R) -> Bool) -> R {
  Opening.add(Clock.monotonic())
  outcome = step()
  Opening.remove(got_through(outcome), Clock.monotonic())
  outcome
}

pub data CountedNet {}

pub CountedNet is Net {
  fn connect(self, host: net.Host, port: net.Port) -> Net.connect {
    counted(() => Net.connect(host, port), outcome => outcome is :ok(_))
  }

  forward listen,
    listen_as,
    accept,
    connect_public,
    read,
    write,
    write_pieces,
    write_counted,
    read_some,
    peek,
    write_some,
    wait_for_any,
    wait_for_close,
    bytes_written,
    unacked_bytes,
    peer_key,
    cancel_on_close,
    shutdown,
    cancel_holder,
    close,
    reset_on_close,
    is_open,
    keep_open,
    attach_to_task
}

pub data CountedTls {}

pub CountedTls is Tls {
  fn connect(
    self,
    c: net.Conn,
    name: net.Host,
    alpn: [Str],
    trust: tls.TrustStore?,
    identity: tls.Identity?,
  ) -> Tls.connect {
    counted(() => Tls.connect(c, name, alpn, trust, identity), outcome => outcome is :secured)
  }

  forward load_identity,
    identity_from_pem,
    identity_with_same_key,
    release,
    load_trust,
    any_trust,
    any_roots,
    any_name,
    plus_system_roots,
    client_versions,
    server_versions,
    optional_client_certificate,
    share_session,
    hello,
    accept,
    server_certificates,
    sign_handshake,
    peer_names,
    peer_certificate,
    peer_chain,
    agreed,
    export_keying_material,
    ending
}
