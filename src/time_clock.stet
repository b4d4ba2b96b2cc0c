// The time clock service.
import json { Json }
import settings
import web
import ./calendar { Instant }
import ./punches { Kind, Punch }
import ./service { Record, Session }

pub fn sign_in() -> Session {
  url = settings.url("CLOCK_URL") else fail settings.invalid("CLOCK_URL", "it isn't set")
  user = settings.text("CLOCK_USER") else fail settings.invalid("CLOCK_USER", "it isn't set")
  auth = web.basic_from_env(user, "CLOCK_PASSWORD", url) catch e {
    fail settings.invalid("CLOCK_PASSWORD", e.reason)
  }

  service.sign_in(url, auth)
}

data PunchRecord is Json { id: Text, worker: Text, store: Text, kind: Kind, at: Instant }

PunchRecord is Record {
  fn key(self) -> Text { @id }
  fn belongs_to(self, worker: Str) -> Bool { @worker == worker }
}

// Fetches all of the worker's punches. With a range of dates, a punch that was moved out of it
// would look removed, and a shift at its edge would look incomplete.
pub fn fetch_punches(session: Session) -> List<Punch> {
  claim if succeeds {
    last Session.fetch_all<PunchRecord> returned sent
      and result.size == sent.size
      and every at, punch in result {
        is_copy_of(sent[at], punch) and sent[at].worker == session.worker
      }
  }

  claim if succeeds { result.all_distinct(punch => punch.id) }

  session.fetch_all<PunchRecord>("punches").map(record => {
    Punch { id: record.id, store: record.store, kind: record.kind, at: record.at }
  })
}

spec fn is_copy_of(record: PunchRecord, punch: Punch) -> Bool {
  punch.id == record.id
    and punch.store == record.store
    and punch.kind == record.kind
    and punch.at == record.at
}
