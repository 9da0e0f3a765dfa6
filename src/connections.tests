with Opening = Backlog.new()

// Each of `count` tasks waits for its turn, and then opens a connection that ends after
// `time_for(index)`. Returns when each had its turn.
fn turns(count: Size, gets_through: Bool, time_for: fn(Int) -> Duration) -> List<Duration> {
  start = Clock.monotonic()
  tasks.map_index(count, index => {
    wait_for_turn(2s)
    waited = Clock.monotonic() - start
    _ = counted(() => tasks.sleep(time_for(index)), _ => gets_through)
    waited
  })
}

test "16 connections are opened at a time, in the order that they were asked for" {
  expect turns(100, true, _ => 400ms) == List.filled_by(100, index => 400ms * (index / 16))
}

test "a few connections that are stuck don't keep the others from their turns" {
  waits = turns(40, true, index => if index < 15 { 1h } else { 100ms })
  expect waits == List.filled_by(40, index => 100ms * max(index - 15, 0))
}

test "if no connection gets through, nobody waits for more than a quarter of the timeout" {
  _ = turns(1, true, _ => 1ms)
  _ = tasks.sleep(1m)
  expect turns(100, false, _ => 2s) == List.filled(16, 0s) + List.filled(84, 500ms)
}
