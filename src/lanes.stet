// The applications that are waiting for one registry, and the limits on asking it.
import sorted { SortedSet }

pub type Positive = Int where it >= 1

pub data Limits { max_concurrent: Positive }

// An application's position in the batch.
pub type Ticket = Int

// A registry gets one question at a time about each application, since the answer may make the
// next one pointless. So `busy` has a ticket for each lookup that's under way.
pub type Lane {
  pub readonly limits: Limits,
  pub readonly busy: Set<Ticket> = Set(),
  waiting: SortedSet<Ticket> = SortedSet.new(),
}
  claim @busy.size <= @limits.max_concurrent

pub fn Lane.new(limits: Limits) -> Lane { Lane { limits } }

pub fn Lane.join(edit self, ticket: Ticket) {
  if not @busy.has(ticket) { _ = @waiting.add(ticket) }
}

pub fn Lane.leave(edit self, ticket: Ticket) { _ = @waiting.remove(ticket) }

// Takes a place for the earliest application that's waiting, if the limits allow another lookup.
pub fn Lane.admit(edit self) -> Ticket? {
  if @busy.size >= @limits.max_concurrent { return none }
  ticket = try @waiting.pop_first()
  @busy.add(ticket)
  ticket
}

pub fn Lane.release(edit self, ticket: Ticket) { @busy.swap_remove(ticket) }
