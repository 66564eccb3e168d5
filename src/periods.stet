// Time, as the counts see it: whole minutes, which are also added up by the hour and the day in
// UTC.
import time

// Minutes since 1970. The range is whole days, and holds every year that a timestamp can have.
pub type Minute = Int where -3_000_000 * 1_440 <= it <= 3_000_000 * 1_440

pub table Step | minutes: Int {
  minute       | 1
  hour         | 60
  day          | 1_440
}

// It includes `from`, and ends just before `to`.
pub data Period { from: Minute, to: Minute } where from <= to

// The buckets of one size that fill a period.
pub data Span { step: Step, period: Period }

pub fn minute_of(at: time.Timestamp) -> Minute {
  claim result == whole_minutes(at)

  at.moment().seconds().floor_div(60)
}

pub spec fn whole_minutes(at: time.Timestamp) -> Int { at.to_parts().0.floor_div(60) }

pub fn start_of(minute: Minute) -> time.Timestamp {
  time.Timestamp.of(Moment.from_seconds(minute * 60))
}

// The first minute of the bucket that holds `minute`.
pub fn Step.bucket(self, minute: Minute) -> Minute {
  claim result <= minute < result + @minutes and result.floor_mod(@minutes) == 0
  claim result == @start_for(minute)

  minute - minute.floor_mod(@minutes)
}

pub spec fn Step.start_for(self, minute: Int) -> Int {
  match self {
    :minute => minute
    :hour => minute.floor_div(60) * 60
    :day => minute.floor_div(1_440) * 1_440
  }
}

// Fills a period with the largest buckets that fit, so that a long one takes few rows to add up.
pub fn Period.spans(self) -> List<Span> {
  // Whatever minute a line has, it's counted once if it's in the period, and otherwise not at all.
  claim every minute: Minute {
    result.count(span => span.period.has(span.step.bucket(minute)))
      == if @has(minute) { 1 } else { 0 }
  }

  hours = @whole(:hour) else return [Span { step: :minute, period: self }]
  edges: List<Span> = [span(:minute, @from, hours.from), span(:minute, hours.to, @to)]
  days = hours.whole(:day) else return edges + [span(:hour, hours.from, hours.to)]
  edges + [
    span(:hour, hours.from, days.from),
    span(:day, days.from, days.to),
    span(:hour, days.to, hours.to),
  ]
}

pub fn Period.has(self, minute: Minute) -> Bool { @from <= minute < @to }

// The part of the period that's made of whole steps, if any is.
fn Period.whole(self, step: Step) -> Period? {
  from = @from + (-@from).floor_mod(step.minutes)
  to = @to - @to.floor_mod(step.minutes)
  if from < to { Period { from, to } } else { none }
}

fn span(step: Step, from: Minute, to: Minute) -> Span { Span { step, period: Period { from, to } } }
