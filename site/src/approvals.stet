// What's waiting for a coordinator's approval. Their first screen counts it, and the Walkers screen
// lists it.
import ../../src/roster { Walker }

// `declarers` are the walkers whose usual day is waiting. Nothing from a disabled account waits.
pub data Approvals { declarers: List<Walker>, request_count: Int }

pub fn Approvals.new(walkers: [Walker]) -> Approvals {
  Approvals {
    declarers: walkers.filter(it => it.declaration.usual.review is :waiting and not it.is_disabled),
    request_count: walkers.sum(it => it.waiting.size),
  }
}

pub fn Approvals.count(self) -> Int { @declarers.size + @request_count }
