// Making a report of illness, adding to it and withdrawing it.
//
// It's saved twice. The report is saved by itself, so that nothing that happens to the other
// answers can take it away. A copy is saved among the answers, for three reasons:
//
// - The advice that's kept for the morning is among the answers, and saving the copy cancels it.
// - The copy still has the symptoms if the report is damaged.
// - An earlier version of the page, which another tab may be running, only knows the copy.
//
// Someone is ill if either says so, and a symptom in either counts (`Answers.with_report`). The
// report is saved first and erased last, so it stands if the page is stopped between two saves.
import json
import storage
import ./rules/health { Health, Symptom }
import ./saved_answers { save_health }

// This area outlasts a browser that is killed, as when a phone's battery gives out.
live saved = storage.slot("illness", Health(), from_text: read_report, area: :unsent)

pub live report = @saved.value

// Nothing is saved here until someone has been ill, so text that can't be read counts as a report.
fn read_report(text: Str) -> Health? { some(json.try_decode<Health>(text) else Health.ill()) }

pub fn report_ill() { add_to_report(it => it.report_ill()) }

pub fn set_symptom(symptom: Symptom, is_felt: Bool) {
  add_to_report(it => it.set_symptom(symptom, is_felt))
}

// The last step replaces the copy, so the first saves any symptom that only the copy has. That has
// to come before the change, or it would put back a symptom that has just been unticked.
fn add_to_report(change: pure fn(edit Health)) {
  add_copy_to_report()
  record(change)
  save_copy_and_cancel_advice()
}

// The copy may be missing, as when the answers were damaged, so it's put back before it's cleared.
// Otherwise no advice would be canceled, and with no change to save, a tab that read the answers
// before the damage would keep its copy.
pub fn withdraw_report() {
  save_copy_and_cancel_advice()
  save_health(it => it = Health())
  erase()
}

// This runs as the page opens, so that what only the copy says isn't lost with the answers.
task mend_the_report { add_copy_to_report() }

// The copy may say more than the report, if that was damaged or an earlier version saved the copy.
fn add_copy_to_report() {
  in_copy = saved_answers.value.health
  if not @report.covers(in_copy) { record(it => it.include(in_copy)) }
}

fn save_copy_and_cancel_advice() {
  latest = @report
  save_health(it => it = latest)
}

// Adds to the report, or makes one.
fn record(change: pure fn(edit Health)) { @saved.change(it => amend(edit it, change)) }

fn amend(edit health: Health, change: pure fn(edit Health)) {
  // No change can withdraw the report, even one that replaces it whole.
  claim health.is_ill()

  change(edit health)
  health.report_ill()
}

fn erase() { @saved.set(Health()) }
