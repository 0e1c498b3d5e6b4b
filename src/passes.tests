import runtime
import tasks

// Returns how many seconds a pass that's asked for at `asked` waits, or none if it gets 429.
fn seconds_waited(owner: Int, asked: Duration, takes: Duration) -> Int? {
  _ = tasks.sleep(asked)
  runtime.set_tenant(owner)  // as signing in does
  began = Clock.monotonic()
  in_turn(() => {
    waited = Clock.monotonic() - began
    _ = tasks.sleep(takes)
    some(waited.seconds())
  }) catch error.Error { status: 429, .. } {
    none
  }
}

test "a coordinator's passes take turns, and hold up nobody else's" {
  (ann, bo) = (1, 2)
  asked = [(ann, 0s, 10s), (ann, 0s, 1m), (ann, 1s, 1m), (ann, 2s, 1s), (bo, 3s, 1s)]
  waits = tasks.map(asked, ((owner, at, takes)) => seconds_waited(owner, at, takes))
  expect waits == [some(0), some(0), some(9), none, some(0)]
}
