// The reports that have been begun, and not posted or canceled. One may wait days for a signal,
// while its screen or its note goes, so it's kept here and not with its form.
import page
import time { Date }
import widgets/combobox { Option }
import ../../share/miles { Span }
import ../../share/water { Flow }
import ../../src/reports { DraftId, Finding, Verdict }

// What a form is for. Each has at most one unsent report.
pub type Purpose =
  | water
  | water_at(spring: Option)
  | fallen_tree
  | closure
  | tip
  | follow_up(obstacle_id: Text, verdict: Verdict, finding: Finding, span: Span)

// What's in the fields, which may not be valid yet.
pub data Entries {
  spring: Text = "",
  flow: Flow? = none,
  mile: Text = "",
  last_mile: Text = "",
  seen_on: Date?,
  remark: Text = "",
}

pub data Unsent { key id: DraftId, purpose: Purpose, begun_on: Date, entries: Entries }

pub var all: List<Unsent> = []

pub fn find(purpose: Purpose) -> Unsent? { @all.first_where(it => it.purpose == purpose) }

// Begins the report for this purpose, or changes the one that's begun.
pub fn keep(purpose: Purpose, today: Date, entries: Entries) {
  if @all.find_where(it => it.purpose == purpose) is some(at) {
    @all[at].entries = entries
  } else {
    id = DraftId.of(page.uuid()) else panic("a UUID has 36 characters")
    @all.push(Unsent { id, purpose, begun_on: today, entries })
  }
}

pub fn forget(id: Str) { @all.retain(it => it.id != id) }
