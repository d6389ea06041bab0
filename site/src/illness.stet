// The report of illness is saved by itself, so that nothing that happens to the other answers can
// take it away.
import json
import storage
import ./rules/health { Health }

// This area outlasts a browser that is killed, as when a phone's battery gives out.
live saved = storage.slot("illness", Health(), from_text: read_report, area: :unsent)

pub live report = @saved.value

// Nothing is saved here until someone has been ill, so text that can't be read counts as a report.
fn read_report(text: Str) -> Health? { some(json.try_decode<Health>(text) else Health.ill()) }

// Adds to the report, or makes one.
pub fn record(change: pure fn(edit Health)) { @saved.change(it => amend(edit it, change)) }

fn amend(edit health: Health, change: pure fn(edit Health)) {
  // No change can withdraw the report, even one that replaces it whole.
  claim health.is_ill()

  change(edit health)
  health.report_ill()
}

pub fn erase() { @saved.set(Health()) }
