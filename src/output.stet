// A write to a frozen terminal would block the whole program, and the last save with it. So these
// providers keep the output in a backlog, and only send it in a wait that a signal can cancel.
import screen_io { ScreenIo }

pub shared port Backlog = Buffer { add, take_all, is_bypassed, set_bypassed }

pub type Buffer { bytes: List<u8> = [], bypassed: Bool = false }

pub fn Buffer.new() -> Buffer { Buffer {} }

pub fn Buffer.add(edit self, bytes: [u8]) { @bytes.extend(bytes) }

pub fn Buffer.take_all(edit self) -> List<u8> { replace(edit @bytes, []) }

pub fn Buffer.is_bypassed(self) -> Bool { @bypassed }

pub fn Buffer.set_bypassed(edit self, bypassed: Bool) { @bypassed = bypassed }

// Returns false if a signal or a time limit came first. The rest then stays in the backlog.
pub fn send_backlog() -> Bool {
  bytes = Backlog.take_all()
  sent = match Stdout.write_unbuffered(bytes, 0) {
    // A terminal that has gone will never take it, and the next read finds that it's closed.
    :done | :failed(_) | :malformed => return true
    :torn(count) => count
    :canceled | :timed_out => 0
  }

  Backlog.add(concat([bytes[sent..], Backlog.take_all()]))
  false
}

pub data NonBlocking {}

pub NonBlocking is Stdout {
  forward flush

  fn write(self, bytes: [u8]) {
    if Backlog.is_bypassed() { Stdout.write(bytes) } else { Backlog.add(bytes) }
  }

  fn write_unbuffered(self, bytes: [u8], _more_ms: Int) -> Stdout.write_unbuffered {
    Backlog.add(bytes)
    if send_backlog() { :done } else { :canceled }
  }
}

// Ctrl-Z has to put the screen back before the program stops, so it can't use the backlog. It first
// sees that the terminal is taking output.
pub data Suspendable {}

pub Suspendable is ScreenIo {
  forward size, palette, is_full_screen, hold, release, draw, write, read, wait_for_resize

  fn suspend(self) -> ScreenIo.suspend {
    if not send_backlog() { return :canceled }
    Backlog.set_bypassed(true)
    outcome = ScreenIo.suspend()
    Backlog.set_bypassed(false)
    outcome
  }
}
