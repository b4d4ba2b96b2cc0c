// What the time clock records.
import json { Json }
import ./calendar { Instant }

pub type State = off | working | on_break

// Each kind of punch takes the worker from one state to another.
pub table Kind | title: Str    | before: State | after: State {
  clock_in     | "clock-in"    | :off          | :working
  break_start  | "break start" | :working      | :on_break
  break_end    | "break end"   | :on_break     | :working
  clock_out    | "clock-out"   | :working      | :off
}

pub data Punch { id: Text, store: Text, kind: Kind, at: Instant }
pub Punch is Json
