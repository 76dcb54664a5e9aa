// The whole screen: the counts at the top, one page below them, and the keys at the bottom.
import time
import extra/term_ui as ui
import extra/tui { Run, Style }
import ../app { App, Page }
import ../review { Review }
import ./chain_page
import ./codes_page
import ./fields_page
import ./form_dialog
import ./layout_page
import ./pieces_page
import ./problems_page
import ./records_page
import ./styles

table Tab  | key: Char | title: Str   | page: Page {
  mapping  | '1'       | "Mapping"    | :mapping
  problems | '2'       | "Problems"   | :problems
  records  | '3'       | "Records"    | :records
  layout   | '4'       | "Old fields" | :layout
}

table tab_of(page: Page) -> Tab {
  :mapping or :pieces or :chain or :codes => :mapping
  :problems                               => :problems
  :records                                => :records
  :layout                                 => :layout
}

// This runs again after every key, so change the state only inside a handler.
pub fn show(edit state: App, now: Moment) {
  ui.intercept_keys(_ => {
    state.notice = none
    false
  })

  title_line(state.review)
  counts_line(state)
  tab_line(edit state)
  match state.cursor.page {
    :mapping => fields_page.show(edit state)
    :pieces => pieces_page.show(edit state)
    :chain => chain_page.show(edit state)
    :codes => codes_page.show(edit state)
    :problems => problems_page.show(edit state)
    :records => records_page.show(edit state)
    :layout => layout_page.show(edit state)
  }

  if state.review.approval is none and ui.is_pressed(:char('a'), help: "approve") {
    state.begin_approval()
  }

  if ui.is_pressed(:char('x'), help: if state.review.approval is none { "" } else { "export" }) {
    state.request = :export
  }

  if ui.is_pressed(
    :char('r'),
    help: if state.cursor.page is :records { "reload samples" } else { "" },
  ) {
    state.request = :reload_samples
  }

  if not state.earlier.is_empty() and ui.is_pressed(:char('u'), help: "undo") { state.undo() }
  if ui.is_pressed(:char('q'), help: "quit") { ui.quit() }
  if state.notice is some(notice) { ui.text(notice, style: styles.strong) }
  if state.save_failure is some(reason) { ui.text("Not saved: {reason}", style: styles.alarm) }
  ui.key_help()
  form_dialog.show(edit state, now)
}

fn title_line(review: Review) {
  ui.row(gap: 2, () => {
    ui.label(review.mapping.title, style: styles.strong, width: :fill)
    if review.blocker() is some(blocker) {
      ui.label(" Blocked: {blocker.text} ", style: styles.alarm)
    } else if review.approval is some(approval) {
      ui.label(" Approved by {approval.by} on {time.date(approval.at)} ", style: styles.agreed)
    } else {
      ui.label("Ready to approve", style: styles.good)
    }
  })
}

fn counts_line(state: App) {
  now = state.review.counts()
  before = state.counts_before else now
  runs: List<Run> = [
    Run { text: "{state.review.samples.size.with_noun("record", "records")}:" },
    count("converted", now.converted, before.converted, styles.good),
    count("rejected", now.rejected, before.rejected, styles.bad),
    count("shortened", now.shortened, before.shortened, styles.lossy),
    count("keys collide", now.colliding, before.colliding, styles.bad),
  ]

  ui.styled_text(runs)
}

fn count(what: Str, now: Int, before: Int, style: Style) -> Run {
  change = if now == before {
    ""
  } else {
    " ({if now > before { "+" } else { "" }}{(now - before).with_commas()})"
  }

  Run {
    text: "  {now.with_commas()} {what}{change}",
    style: if now == 0 { styles.muted } else { style },
  }
}

fn tab_line(edit state: App) {
  ui.row(gap: 1, () => {
    for tab in Tab.all {
      style = if tab == tab_of(state.cursor.page) { styles.current } else { styles.plain }
      ui.label(" {tab.key} {tab.title} ", style: style)
      if ui.is_pressed(:char(tab.key)) { state.cursor.page = tab.page }
    }
  })
}
