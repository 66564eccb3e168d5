// Reads one template's lines in one period, for their values. Common values can't serve for this,
// since they aren't exact and aren't kept by time.
import time { DayNumber }
import ./dates
import ./listings { TimeKey }
import ./packing
import ./pattern { Pattern }
import ./periods { Period }
import ./state { LineId, State, TemplateId }
import ./versions { VersionId }

pub type Sample {
  // Each line and its place in the columns, by timestamp and then by id.
  order: List<(TimeKey, Size)>,
  columns: List<Column>,  // There's one for each blank.
}

// One blank's values, end to end. A Text for each would take several times the memory.
type Column { text: Text = "", ends: List<u32> = [] }

fn Column.push(edit self, value: Str) {
  @text.add(value)
  @ends.push(u32(@text.size))
}

fn Column.value(self, place: Size) -> Str {
  start = if place == 0 { 0 } else { @ends[place - 1] }
  @text[start..@ends[place]]
}

// `id` is a current template's, and the blanks are those that it has now.
pub fn read(state: State, id: TemplateId, period: Period) -> Sample {
  current = state.template(id).pattern
  (from, to) = (periods.start_of(period.from), periods.start_of(period.to))
  var sample = Sample { order: [], columns: List.filled(current.blank_count(), Column {}) }
  var patterns = Map<VersionId, Pattern>()
  for saved_id in state.ids_of(id) {
    for row in state.lines.all_by(it => it.template).from((saved_id, from)).before((saved_id, to)) {
      line = row.value()
      saved_under = patterns.get_or_insert_by(line.version, () => state.pattern_of(line.version))
      for blank, value in packing.values_under(current, saved_under, line.packed) {
        sample.columns[blank].push(value)
      }

      sample.order.push(((line.at, row.key()), sample.order.size))
    }
  }

  sample.order.sort()
  sample
}

// Each line's value in this blank, with the earliest line first.
pub fn Sample.values_in(self, blank: Size) -> List<Str> {
  @order.map(((_, place)) => @columns[blank].value(place))
}

// Each line's day, in the same order.
pub fn Sample.days(self) -> List<DayNumber> { @order.map((((at, _), _)) => dates.day_of(at)) }

// The line that one of those values came from.
pub fn Sample.line_id(self, index: Size) -> LineId {
  ((_, id), _) = @order[index]
  id
}
