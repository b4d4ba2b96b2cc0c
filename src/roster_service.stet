// The roster service.
import json { Json }
import settings
import web
import ./calendar { Instant }
import ./roster { Rostered, Slot, Swap, SwapStatus }
import ./service { Record, Session }

pub fn sign_in() -> Session {
  url = settings.url("ROSTER_URL") else fail settings.invalid("ROSTER_URL", "it isn't set")
  user = settings.text("ROSTER_USER") else fail settings.invalid("ROSTER_USER", "it isn't set")
  auth = web.basic_from_env(user, "ROSTER_PASSWORD", url) catch e {
    fail settings.invalid("ROSTER_PASSWORD", e.reason)
  }

  service.sign_in(url, auth)
}

data ShiftRecord is Json { id: Text, worker: Text, store: Text, start: Instant, end: Instant }
  where start < end, "a shift must end after it starts"

ShiftRecord is Record {
  fn key(self) -> Text { @id }
  fn belongs_to(self, worker: Str) -> Bool { @worker == worker }
}

data SwapRecord is Json { id: Text, shift: Slot, from: Text, to: Text, status: SwapStatus }

SwapRecord is Record {
  fn key(self) -> Text { @id }
  fn belongs_to(self, worker: Str) -> Bool { @from == worker or @to == worker }
}

pub fn fetch_roster(session: Session) -> List<Rostered> {
  published = session.fetch_all<ShiftRecord>("shifts").map(record => {
    Slot { id: record.id, store: record.store, start: record.start, end: record.end }
  })

  swaps = session.fetch_all<SwapRecord>("swaps").map(record => {
    Swap { shift: record.shift, from: record.from, to: record.to, status: record.status }
  })

  roster.follow_swaps(session.worker, published, swaps)
}
