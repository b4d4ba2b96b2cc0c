// The roster service.
import json { Json }
import ./calendar { Instant }
import ./roster { Rostered, Slot, Swap, SwapStatus }
import ./service { Record, Session }

pub fn sign_in() -> Session {
  service.sign_in("ROSTER_URL", "ROSTER_USER", "ROSTER_PASSWORD")
}

data ShiftRecord is Json { id: Text, worker: Text, store: Text, start: Instant, end: Instant }
  where start < end, "a shift must end after it starts"

ShiftRecord is Record {
  fn key(self) -> Text { @id }
  fn belongs_to(self, worker: Str) -> Bool { @worker == worker }
}

data SwapRecord is Json { id: Text, shift: Slot, from: Text, to: Text, status: SwapStatus }

SwapRecord is Record {
  fn key(self) -> Text { @id }
  fn belongs_to(self, worker: Str) -> Bool { @from == worker or @to == worker }
}

pub fn fetch_roster(session: Session) -> List<Rostered> {
  published = session.fetch_all<ShiftRecord>("shifts").map(record => {
    Slot { id: record.id, store: record.store, start: record.start, end: record.end }
  })

  swaps = session.fetch_all<SwapRecord>("swaps").map(record => {
    Swap { shift: record.shift, from: record.from, to: record.to, status: record.status }
  })

  roster.follow_swaps(session.worker, published, swaps)
}
