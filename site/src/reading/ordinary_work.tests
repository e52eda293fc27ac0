// Periods that mention a stoppage without being one, from the pasted text to the bill.
import ../rules/line_queries { outcome }
import ../rules/usual_call { adding }
import ./events
import ./lists { phrases }

fn labels(line: Str) -> Text {
  events.find(phrases(line)).map(event => event.label.name).join(" ")
}

// What a line is suggested as, then the bill, and then any queries.
fn billed(line: Str) -> Text { "{labels(line)}: {outcome(adding(line)).join(", ")}" }

test billed {
  "0800-2000 Day shift loading"         => "work: 7,200.00"
  "0800-1700 Loading, weather fine"     => "work: 7,200.00"
  "0800-1600 Loading, no breakdowns"    => "work: 7,200.00"
  "1400-1800 Rain forecast"             => ": 7,200.00"
  "1000-1200 Shifting to berth 2"       => "shifting: 6,000.00"
  "1000-1200 No loading due to rain"    => "rain: 6,000.00"
  "1000-1200 Day shift stopped by rain" => "rain: 6,000.00"
  "1000-1200 Rain, more forecast"       => "rain: 6,000.00"
  "1000-1200 Rain recorded by terminal" => "rain: 6,000.00"
}
