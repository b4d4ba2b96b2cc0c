{
  "punches": [
    {"id": "p1", "worker": "ann", "store": "Mall", "kind": "clock_in", "at": "2026-12-14T08:53:00-05:00"},
    {"id": "p2", "worker": "ann", "store": "Mall", "kind": "break_start", "at": "2026-12-14T12:00:00-05:00"},
    {"id": "p3", "worker": "ann", "store": "Mall", "kind": "break_end", "at": "2026-12-14T12:30:00-05:00"},
    {"id": "p4", "worker": "ann", "store": "Mall", "kind": "clock_out", "at": "2026-12-14T18:05:00-05:00"},
    {"id": "p5", "worker": "ann", "store": "Mall", "kind": "clock_in", "at": "2026-12-16T08:58:00-05:00"},
    {"id": "p6", "worker": "ann", "store": "Mall", "kind": "clock_in", "at": "2026-12-20T10:00:00-05:00"},
    {"id": "p7", "worker": "ann", "store": "Mall", "kind": "clock_out", "at": "2026-12-20T16:00:00-05:00"},
    {"id": "p8", "worker": "ann", "store": "Quay", "kind": "clock_in", "at": "2026-12-20T20:00:00-05:00"},
    {"id": "p9", "worker": "ann", "store": "Quay", "kind": "break_start", "at": "2026-12-20T23:00:00-05:00"},
    {"id": "p10", "worker": "ann", "store": "Quay", "kind": "break_end", "at": "2026-12-20T23:15:00-05:00"},
    {"id": "p11", "worker": "ann", "store": "Quay", "kind": "clock_out", "at": "2026-12-21T02:00:00-05:00"}
  ],
  "shifts": [
    {"id": "s1", "worker": "ann", "store": "Mall", "start": "2026-12-14T09:00:00-05:00", "end": "2026-12-14T17:00:00-05:00"},
    {"id": "s2", "worker": "ann", "store": "Mall", "start": "2026-12-16T09:00:00-05:00", "end": "2026-12-16T17:00:00-05:00"},
    {"id": "s3", "worker": "ann", "store": "Mall", "start": "2026-12-18T09:00:00-05:00", "end": "2026-12-18T17:00:00-05:00"},
    {"id": "s4", "worker": "ann", "store": "Mall", "start": "2026-12-20T10:00:00-05:00", "end": "2026-12-20T16:00:00-05:00"}
  ],
  "swaps": [
    {"id": "w1", "from": "ann", "to": "bo", "status": "approved", "shift": {"id": "s3", "store": "Mall", "start": "2026-12-18T09:00:00-05:00", "end": "2026-12-18T17:00:00-05:00"}},
    {"id": "w2", "from": "cy", "to": "ann", "status": "approved", "shift": {"id": "s9", "store": "Quay", "start": "2026-12-20T20:00:00-05:00", "end": "2026-12-21T02:00:00-05:00"}}
  ]
}
