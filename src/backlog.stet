// When the socket's queue was last seen to be empty. A stalled disk can freeze the whole server,
// and then all that it knows of a waiting request is that it came after that time.

pub type LastEmpty { at: MonotonicTime }

pub fn LastEmpty.new(at: MonotonicTime) -> LastEmpty { LastEmpty { at } }

pub shared port Backlog = LastEmpty { since, mark_empty }

// Every request that came before this time has been received.
pub fn LastEmpty.since(self) -> MonotonicTime { @at }

pub fn LastEmpty.mark_empty(edit self, at: MonotonicTime) { @at = at }
