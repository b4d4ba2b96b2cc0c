// Rounds punches as the employer says that it does.
import json { Json }
import zone
import ./calendar { Minute, minute_of }
import ./punches { Punch }

pub type Direction = nearest | up | down | exact

pub type Step = Int
  where 1 <= it <= 60 and 60 % it == 0, "must divide an hour evenly, as 6 or 15 does"

pub data Rounding {
  minutes: Step,
  clock_in: Direction = :nearest,
  clock_out: Direction = :nearest,
  breaks: Direction = :exact,
}

pub Rounding is Json

// Returns the minute that a punch is paid as. The steps are those on the local clock, which may be
// a part of an hour away from UTC.
pub fn Rounding.apply(self, punch: Punch, local: zone.Zone) -> Minute {
  claim (result - minute_of(punch.at)).abs() < @minutes
  claim result == @paid_minute(punch, local)

  direction = match punch.kind {
    :clock_in => @clock_in
    :clock_out => @clock_out
    :break_start | :break_end => @breaks
  }

  offset = local.offset_at(punch.at).seconds / 60
  round(minute_of(punch.at) + offset, @minutes, direction) - offset
}

// Where the rules put a punch, going by how far it is past a step on the local clock.
pub spec fn Rounding.paid_minute(self, punch: Punch, local: zone.Zone) -> Int {
  punched = minute_of(punch.at)
  past_step = (punched + local.offset_at(punch.at).seconds / 60).floor_mod(@minutes)
  direction = match punch.kind {
    :clock_in => @clock_in
    :clock_out => @clock_out
    :break_start | :break_end => @breaks
  }

  punched + moved_by(past_step, @minutes, direction)
}

spec fn moved_by(past_step: Int, step: Int, direction: Direction) -> Int {
  if past_step == 0 or direction is :exact { return 0 }
  goes_later = direction is :up or (direction is :nearest and 2 * past_step >= step)
  if goes_later { step - past_step } else { -past_step }
}

fn round(minute: Int, step: Step, direction: Direction) -> Int {
  claim result == minute + moved_by(minute.floor_mod(step), step, direction)
  claim direction is :exact or result.floor_mod(step) == 0
  claim match direction {
    :nearest => -step < 2 * (result - minute) <= step  // Halfway goes to the later time.
    :up => 0 <= result - minute < step
    :down => 0 <= minute - result < step
    :exact => result == minute
  }

  match direction {
    :nearest => (minute + step / 2).floor_div(step) * step
    :up => (minute + step - 1).floor_div(step) * step
    :down => minute.floor_div(step) * step
    :exact => minute
  }
}

test round {
  7, 15, :nearest => 0
  8, 15, :nearest => 15
  3, 6, :nearest  => 6
  1, 15, :up      => 15
  15, 15, :up     => 15
  14, 15, :down   => 0
  -1, 15, :down   => -15
  14, 15, :exact  => 14
}
