// Whether a new seeker is let in. A scene has no limit on memory, so the scripts in test/ do the
// rest.
import runtime
import server/scenarios
import ./helpers { send, subscribe, with_server }

with scenarios

test "a newcomer is turned away while memory is short" {
  with_server(() => {
    runtime.simulate_memory_shortage(true)
    expect send("ann", "subscribe") == "bye server full\n"
    runtime.simulate_memory_shortage(false)
    subscribe("bo", "")
  })
}
