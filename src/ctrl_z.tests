import sim
import sockets { FakeSignals }
import unix { FakeProcess }

with Signals = FakeSignals.new(), Process, ProcessControl = FakeProcess.new()

type Canceled {}

// Waits for a second, and answers with how many times this process had been suspended before that.
fn slow_work() -> Int {
  suspensions = Process.sent_signals.size
  if tasks.sleep(1s) is not :woke { fail Canceled {} }
  suspensions
}

test "without Ctrl-Z, the work answers or fails as it would have" {
  expect suspend_outside(slow_work) == 0
  expect suspend_outside(() => if true { fail Canceled {} }) fails Canceled {}
  expect Process.sent_signals.is_empty()
}

test "each Ctrl-Z ends the wait, suspends the process once, and has the work begin again" {
  sim.set_max_delay(0ms)
  began = Clock.monotonic()
  Signals.after(100ms, :tstp)
  Signals.after(200ms, :tstp)
  expect suspend_outside(slow_work) == 2 and Clock.monotonic() - began == 1200ms
}

test "a Ctrl-Z that fg has overtaken suspends nothing" {
  Signals.after(100ms, :tstp)
  Signals.after(100ms, :cont)
  expect suspend_outside(slow_work) == 0
}
