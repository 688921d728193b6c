// How long a request may have waited in the socket's queue. A stalled disk can freeze the whole
// server, so that's only known from the server's looks at the queue. visits.stet says how this
// time, `since`, relates to a request's others.

// A socket's buffer has at most 2 MiB, and the system takes over 256 bytes of it for each datagram.
const max_queued = 8_192

pub type SocketBacklog {
  since: MonotonicTime,

  // A flood may never leave the queue empty. But once as many datagrams have been taken as it can
  // hold, those that were there when the count began have gone.
  count_began: MonotonicTime,
  taken: Size = 0,
  dropped: Int = 0,  // the socket's count of lost datagrams, when it was last noted
}

pub fn SocketBacklog.new(at: MonotonicTime) -> SocketBacklog {
  SocketBacklog { since: at, count_began: at }
}

pub shared port Backlog = SocketBacklog { waiting_since, note_look, note_dropped }

// Every request that came before this time has been received.
pub fn SocketBacklog.waiting_since(self) -> MonotonicTime { @since }

// Notes a look at the queue that began at this time, and either found it empty or took a datagram.
pub fn SocketBacklog.note_look(edit self, at: MonotonicTime, was_empty: Bool) {
  if was_empty {
    (@since, @count_began, @taken) = (at, at, 0)
  } else if @taken < max_queued {
    @taken += 1
  } else {
    (@since, @count_began, @taken) = (@count_began, at, 0)
  }
}

// Returns whether the socket has lost any more datagrams.
pub fn SocketBacklog.note_dropped(edit self, count: Int) -> Bool {
  replace(edit @dropped, count) != count
}
