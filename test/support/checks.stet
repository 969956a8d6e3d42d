// How the scripts in test/ run an explanation, and check what comes of it.
//
// A new large case goes in the script for what it has to show:
// - largest.stet, that the answer is right or the stack holds, however long it takes.
// - time.stet, that it takes no longer than a few small tables with as many causes.
// - memory.stet, that it fits in a given number of megabytes.

import unix { Process }
import why_changed { Explanation, Fraction, Switch, Version }

data Wrong { check: Text }

pub fn confirm(check: Str, holds: Bool) {
  if not holds { fail Wrong { check } }
}

pub fn confirm_amounts(shape: Str, explanation: Explanation, from: Int, to: Int) {
  confirm("{shape}: the amounts", (explanation.old_amount, explanation.new_amount) == (from, to))
}

pub fn confirm_shares(shape: Str, explanation: Explanation, shares: [Fraction]) {
  confirm("{shape}: the shares", explanation.shares.map(share => share.exact) == shares)
}

// The first cause makes this switch in every order, and no other.
pub fn confirm_switch(shape: Str, explanation: Explanation, section: Text, from: Text, to: Text) {
  switch = Switch { section, from, to, how_often: Fraction(1) }
  confirm("{shape}: the switch", explanation.shares[0].switches == [switch])
}

// Explains the difference, and prints and returns the time that took.
pub fn timed(shape: Str, before: Version, after: Version) -> (Explanation, Duration) {
  start = processor_time()
  explanation = why_changed.explain(before, after)
  time = processor_time() - start
  Console.print("{shape}: {time}")
  (explanation, time)
}

// This leaves out the time that other programs take, such as the other scripts.
fn processor_time() -> Duration {
  :ok(user, system, _) = Process.resource_usage() else panic("the usage can be read")
  Duration.from_ms((user + system) / 1000)
}
