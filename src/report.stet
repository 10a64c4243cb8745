// Reports each joint's visits home, and where its positions became uncertain.
import ./joint { Joint }
import ./positions { Notation }
import ./samples { Row }
import ./tracker { Reading }
import ./visit { Span, Visit }

pub type JointReport {
  samples: Int = 0,
  uncertain: Int = 0,
  unhomed: Int = 0,
  with_no_count: Int = 0,
  was_uncertain: Bool = false,
  last_visit_time: Text? = none,
  reference_time: Text? = none,  // of the visit that the next is compared with
  entries: Text = "",
}

pub fn JointReport.new() -> JointReport { JointReport {} }

fn ticks_text(ticks: i128) -> Text { "{ticks} {if ticks == 1 { "tick" } else { "ticks" }}" }

fn gains_text(gains: Span, joint: Joint, notation: Notation) -> Text {
  if gains.has(0) { return "no ticks gained or lost" }
  (verb, least, most) = if gains.low > 0 {
    ("gained", gains.low, gains.high)
  } else {
    ("lost", -gains.high, -gains.low)
  }

  (tick, per_unit) = (joint.drive.tick.abs(), joint.drive.parts_per_unit)
  distance = "{notation.distance(most * tick, per_unit)} {joint.unit.name}"
  if least == most { return "{verb} {ticks_text(most)} ({distance})" }
  "{verb} {least} to {most} ticks ({notation.distance(least * tick, per_unit)} to {distance})"
}

fn JointReport.unmeasured_text(self) -> Text {
  since = @last_visit_time else return "first visit"
  "can't tell what was gained or lost since {since} s"
}

fn JointReport.measured_text(self, gains: Span, joint: Joint, notation: Notation) -> Text {
  since = @reference_time else panic("a joint's first visit isn't measured")
  "{gains_text(gains, joint, notation)} since {since} s"
}

// Only a switch that has a width leaves a margin, which is then given even if it's 0.
fn margin_text(visit: Visit, joint: Joint) -> Text {
  if joint.drive.switch_width is none { return "" }
  match visit {
    :unmeasured(window_size) => ", placed to within {ticks_text(window_size)}"
    :measured(gains, _) if gains.has(0) => ", to within {ticks_text(max(-gains.low, gains.high))}"
    :measured(_, _) => ""
  }
}

fn JointReport.visit_text(self, visit: Visit, joint: Joint, notation: Notation) -> Text {
  finding = match visit {
    :unmeasured(_) => @unmeasured_text()
    :measured(gains, _) => @measured_text(gains, joint, notation)
  }

  "home, {finding}{margin_text(visit, joint)}"
}

fn JointReport.add_entry(edit self, row: Row, entry: Str) {
  @entries.add("  {row.time} s (line {row.line}): {entry}\n")
}

pub fn JointReport.add(edit self, row: Row, reading: Reading, joint: Joint, notation: Notation) {
  @samples += 1
  if not reading.has_count { @with_no_count += 1 }
  match reading.status {
    :uncertain => @uncertain += 1
    :unhomed => @unhomed += 1
    :certain => {}
  }

  // Only the first doubt of a stretch is listed, since a slow logger has one at every sample.
  if reading.doubt is some(doubt) and not @was_uncertain { @add_entry(row, doubt.label) }
  @was_uncertain = reading.status == :uncertain

  if reading.visit is some(visit) {
    @add_entry(row, @visit_text(visit, joint, notation))
    @last_visit_time = row.time
    if visit.becomes_reference() { @reference_time = row.time }
  }
}

pub fn JointReport.text(self, joint: Joint) -> Text {
  tick = Notation.exact.distance(joint.drive.tick, joint.drive.parts_per_unit)
  var counts = "{@samples.with_noun("sample")}, {@uncertain.with_commas()} uncertain, "
    + "{@unhomed.with_commas()} unhomed"
  if @with_no_count > 0 { counts.add(", {@with_no_count.with_commas()} with no count") }
  "{joint.name} ({tick} {joint.unit.name} a tick): {counts}\n{@entries}"
}
