// An itinerary's nightly stops, as a table.
import fields
import extra/data_table
import ../rules/advice { furthest_flight }
import ../rules/itinerary { Day, Itinerary }
import ./words { day_name, duration, height_change, metres }

data Line { date: Text, plan: Text, time: Text = "", height: Text = "", change: Text = "" }

Line is fields.Fields

pub view Schedule(itinerary: Itinerary) {
  live columns = [
    data_table.column("date", "Day", sortable: false, cell_class: "card-top"),
    data_table.column("plan", "Where to sleep", sortable: false, cell_class: "card-top"),
    data_table.column("time", "Your time", sortable: false, numeric: true),
    data_table.column("height", "Height", sortable: false, numeric: true),
    data_table.column("change", "Change", sortable: false, numeric: true),
  ]

  // One page holds even the longest itinerary.
  live query = data_table.Query { page_size: furthest_flight }
  live table = data_table.table(lines_of(itinerary), line => line.date, @columns, @query)

  <data_table.Table table={@table} label="Nightly stops" class="schedule"/>
}

// The days in hand are all alike, so they share a line.
fn lines_of(itinerary: Itinerary) -> List<Line> {
  var lines = itinerary.days.filter(day => day.kind != :in_hand).map(line_for)
  in_hand = itinerary.days.filter(day => day.kind == :in_hand)
  if not in_hand.is_empty() { lines.insert(lines.size - 1, shared_line_for(in_hand)) }
  lines + [Line { date: day_name(itinerary.flight), plan: "Fly out at dawn" }]
}

fn shared_line_for(run: [Day]) -> Line {
  var line = line_for(run[0])
  if run.size > 1 { line.date += " to {day_name(run[run.size - 1].date)}" }
  line
}

fn line_for(day: Day) -> Line {
  (walk, lodge) = (day.walk, day.walk.to)
  line = Line { date: day_name(day.date), plan: describe(day), height: metres(lodge.height) }
  if walk.is_stay() { return line }
  Line { ..line, time: duration(day.minutes), change: height_change(walk.gain()) }
}

fn describe(day: Day) -> Text {
  lodge = day.walk.to.title
  match day.kind {
    :walking if day.walk.crosses_pass() => "{lodge}, over the pass"
    :walking => lodge
    :rest => "Rest at {lodge}"
    :wait => "Wait at {lodge}"
    :in_hand => "In hand at {lodge}"
    :spare => "Spare day at {lodge}"
  }
}
