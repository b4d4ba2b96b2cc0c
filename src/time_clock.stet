// The time clock service.
import json { Json }
import ./calendar { Instant }
import ./punches { Kind, Punch }
import ./service { Record, Session }

pub fn sign_in() -> Session { service.sign_in("CLOCK_URL", "CLOCK_USER", "CLOCK_PASSWORD") }

data PunchRecord is Json { id: Text, worker: Text, store: Text, kind: Kind, at: Instant }

PunchRecord is Record {
  fn key(self) -> Text { @id }
  fn belongs_to(self, worker: Str) -> Bool { @worker == worker }
}

// Fetches all of the worker's punches. With a range of dates, a punch that was moved out of it
// would look removed, and a shift at its edge would look incomplete.
pub fn fetch_punches(session: Session) -> List<Punch> {
  claim if succeeds {
    last Session.fetch_all<PunchRecord> returned sent
      and result.size == sent.size
      and every at, punch in result {
        is_copy_of(sent[at], punch) and sent[at].worker == session.worker
      }
  }

  claim if succeeds { result.all_distinct(punch => punch.id) }

  session.fetch_all<PunchRecord>("punches").map(record => {
    Punch { id: record.id, store: record.store, kind: record.kind, at: record.at }
  })
}

spec fn is_copy_of(record: PunchRecord, punch: Punch) -> Bool {
  punch.id == record.id
    and punch.store == record.store
    and punch.kind == record.kind
    and punch.at == record.at
}
