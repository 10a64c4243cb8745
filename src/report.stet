// Reports each joint's visits home, and where its positions became uncertain.
import ./positions { Notation }
import ./samples { Row }
import ./tracker { Joint, Reading, Visit }

pub type JointReport {
  samples: Int = 0,
  uncertain: Int = 0,
  unhomed: Int = 0,
  was_uncertain: Bool = false,
  last_visit_time: Text? = none,
  entries: Text = "",
}

pub fn JointReport.new() -> JointReport { JointReport {} }

fn drift_text(drift: i128, joint: Joint, notation: Notation) -> Text {
  if drift == 0 { return "no ticks gained or lost" }
  verb = if drift > 0 { "gained" } else { "lost" }
  ticks = drift.abs()
  noun = if ticks == 1 { "tick" } else { "ticks" }
  distance = notation.distance(ticks * joint.drive.tick.abs(), joint.drive.parts_per_unit)
  "{verb} {ticks} {noun} ({distance} {joint.unit.name})"
}

fn JointReport.visit_text(self, visit: Visit, joint: Joint, notation: Notation) -> Text {
  since = @last_visit_time else return "first visit"
  match visit {
    :measured(drift) => "{drift_text(drift, joint, notation)} since {since} s"
    :unmeasured => "can't tell what was gained or lost since {since} s"
  }
}

fn JointReport.add_entry(edit self, row: Row, entry: Str) {
  @entries.add("  {row.time} s (line {row.line}): {entry}\n")
}

pub fn JointReport.add(edit self, row: Row, reading: Reading, joint: Joint, notation: Notation) {
  @samples += 1
  match reading.status {
    :uncertain => @uncertain += 1
    :unhomed => @unhomed += 1
    :certain => {}
  }

  // Only the first doubt of a stretch is listed, since a slow logger has one at every sample.
  if reading.doubt is some(doubt) and not @was_uncertain { @add_entry(row, doubt.label) }
  @was_uncertain = reading.status == :uncertain

  if reading.visit is some(visit) {
    @add_entry(row, "home, {@visit_text(visit, joint, notation)}")
    @last_visit_time = row.time
  }
}

pub fn JointReport.text(self, joint: Joint) -> Text {
  tick = Notation.exact.distance(joint.drive.tick, joint.drive.parts_per_unit)
  counts = "{@samples.with_noun("sample")}, {@uncertain.with_commas()} uncertain, "
    + "{@unhomed.with_commas()} unhomed"
  "{joint.name} ({tick} {joint.unit.name} a tick): {counts}\n{@entries}"
}
