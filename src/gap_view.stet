// The modes for closing a gap: picking its second end, and then choosing a run.
import extra/term_ui as ui
import extra/tui { Style }
import ./app { App }
import ./gap { Gap }
import ./geometry { angle_between }
import ./joints { EndId }
import ./map { Overlay, Pin }
import ./plan { PartId, Plan }
import ./search { Suggestion, max_run_length }
import ./survey { Survey }
import ./units { angle_text, measured_text }
import ./wording

pub fn picking_panel(survey: Survey, from: EndId, to: EndId) {
  (a, b) = (survey.pose(from), survey.pose(to))
  ui.panel("Gap from A to B", height: :fill, () => ui.text("""
    Distance  {measured_text(a.point.distance_to(b.point))} mm
    Turn      {angle_text(angle_between(a.heading, b.reversed().heading))}°
    Climb     {measured_text(b.point.z - a.point.z)} mm

    Tab moves B to another open end. A search may take a second or two.
    """))
}

pub fn pins(survey: Survey, from: EndId, to: EndId) -> List<Pin> {
  [
    Pin { point: survey.pose(from).point, symbol: "A" },
    Pin { point: survey.pose(to).point, symbol: "B" },
  ]
}

pub fn picking_keys(edit app: App) {
  if ui.is_pressed(:enter, help: "search") or ui.is_pressed(:char('g')) { app.search() }
  if ui.is_pressed(:tab, help: "next end") { app.pick_other_end(:forward) }
  if ui.is_pressed(:tab, mods: :shift) { app.pick_other_end(:backward) }
  if ui.is_pressed(:escape, help: "cancel") { app.mode = :laying }
}

pub fn choosing_panel(edit app: App, gap: Gap) {
  (plan, runs) = (gap.layout.plan.value, gap.outcome.suggestions)
  ui.panel("Runs from A to B", height: :fill, () => {
    chosen = gap.chosen() else return ui.text(nothing_found(plan, gap.outcome.tried_length))
    row = ui.list("runs", runs.size, gap.row, height: :fixed(runs.size), at => run_label(runs[at]))
    if row != gap.row { app.choose_run(row) }

    ui.separator()
    ui.text(parts_needed(plan, chosen))
  })
}

// Some run may still fit, such as one that uses the slack at both ends, or a loop that comes back
// over its own crossing or slip.
fn nothing_found(plan: Plan, tried_length: Int) -> Text {
  could_cross = plan.parts.any((id, part) => part.shape.crosses_itself() and plan.spare(id) > 0)
  proviso = if could_cross { " that passes through each piece once" } else { "" }
  spare = plan.parts.keys().sum(id => plan.spare(id))
  advice = if tried_length < min(spare, max_run_length) {
    "Longer runs weren't tried. You can lay a few pieces and search again."
  } else {
    "More pieces or more slack may help."
  }

  "No run of up to {wording.piece_count(tried_length)} from the box was found{proviso}. {advice}"
}

fn run_label(run: Suggestion) {
  warning = if run.troubled > 0 { ", {run.troubled} marked" } else { "" }
  style = Style { color: if run.troubled > 0 { :red } else { :usual } }
  ui.label(
    "{wording.piece_count(run.pieces.size)}, {measured_text(run.miss)} mm off{warning}",
    style: style,
  )
}

fn parts_needed(plan: Plan, run: Suggestion) -> Text {
  var counts = Map<PartId, Int>()
  for piece in run.pieces { counts.increment(piece.part) }
  counts.map((part, count) => "{count} × {plan.part(part).title()}").join("\n")
}

pub fn choosing_overlay(gap: Gap) -> Overlay {
  var overlay = Overlay { pins: pins(gap.preview.value, gap.from, gap.to) }
  for piece in gap.layout.survey.piece_count()..gap.preview.piece_count() {
    overlay.selected.add(piece)
  }

  overlay
}

pub fn choosing_status(gap: Gap) -> Text {
  "Tried runs of up to {wording.piece_count(gap.outcome.tried_length)}."
}

pub fn choosing_keys(edit app: App, gap: Gap) {
  has_run = gap.chosen() is not none
  if has_run and (ui.is_pressed(:enter, help: "lay this run") or ui.is_pressed(:char(' '))) {
    app.attempt((edit it) => it.lay_run())
  }

  if ui.is_pressed(:escape, help: "cancel") { app.mode = :laying }
}
