// Keeps Ctrl-Z from suspending this process while it has locks that others wait for. `play` has no
// need of this, since it reads Ctrl-Z as a key, between turns.
import sockets { SignalQueue }
import tasks
import unix { Process, ProcessControl, SignalKind }

type Attempt<T, E> = answered(T) | failed(E)

// Ctrl-Z cancels `work` at its next wait. The process is only suspended once `work` has ended, and
// runs it afresh after `fg`. So `work` mustn't change anything. Call this from main's own task.
pub fn suspend_outside<T: Owned, E: Owned>(work: fn() -> T fails E) -> T {
  claim before ProcessControl.signal(pid, what) { what is :tstp and Process.pid returned pid }

  loop {
    (attempt, signal) = sockets.receive_signals([:tstp, :cont], signals => {
      (attempt, first) = tasks.race(() => try_once(work), () => signals.next())
      (attempt, latest(signals, first))
    })

    // If the latest is :cont, fg has come already, and nothing would resume this process.
    if signal is some(:tstp) { _ = ProcessControl.signal(Process.pid(), :tstp) }
    if signal is not none { continue }
    match take attempt {
      :answered(answer) => return answer
      :failed(e) => fail e
    }
  }
}

fn try_once<T, E>(work: fn() -> T fails E) -> Attempt<T, E> {
  :answered(work() catch e { return :failed(e) })
}

fn latest(signals: SignalQueue, first: SignalKind?) -> SignalKind? {
  var last = first
  while signals.next(wait: 0s) is some(signal) { last = signal }
  last
}
