// The program's exit codes, and which one a run has earned.
import ./reconcile
import ./summary { Totals }

pub table Exit | code: u8 {
  reconciled   | 0
  needs_review | 1
  bad_setting  | 2
  incomplete   | 3
}

pub fn exit_for(totals: Totals) -> Exit {
  if totals.failed > 0 or totals.unconfirmed > 0 { return :incomplete }
  if totals.conflicting > 0 or totals.unreadable_messages > 0 { :needs_review } else { :reconciled }
}

// ## What's proved

pub spec fn has_unfinished_flight() -> Bool {
  reconcile.reconcile_flight returned :failed(_) | :unconfirmed(_) | :not_tried
}

pub spec fn has_conflicting_flight() -> Bool { reconcile.reconcile_flight returned :conflicting(_) }

// The table in README.md, for a run that has read the feed.
pub spec fn due_exit_code(has_unreadable: Bool) -> Int {
  if has_unfinished_flight() {
    3
  } else if has_conflicting_flight() or has_unreadable {
    1
  } else {
    0
  }
}
