// The steps by which a neglected loan moves toward being declared lost.
import ./policy { LoanPolicy, Policy }

pub table Stage | label: Str {
  on_time       | "on time"
  overdue       | "overdue"
  final_notice  | "final notice"
  lost          | "lost"
}

pub fn Stage.after(days_late: Int, policy: LoanPolicy) -> Stage {
  claim (result is :on_time) == (days_late <= 0)
  claim (result is :final_notice) == (policy.final_notice <= days_late < policy.lost)
  claim (result is :lost) == (days_late >= policy.lost)

  if days_late >= policy.lost { return :lost }
  if days_late >= policy.final_notice { return :final_notice }
  if days_late > 0 { :overdue } else { :on_time }
}

pub proof fn waiting_never_helps(days_late: Int, more_days_late: Int, policy: LoanPolicy) {
  require days_late <= more_days_late
  claim Int(Stage.after(days_late, policy)) <= Int(Stage.after(more_days_late, policy))
}

test "each stage begins on its day" {
  expect [-1, 0, 1, 13, 14, 29, 30].map(days => Stage.after(days, Policy {}.for_loan()))
    == [:on_time, :on_time, :overdue, :overdue, :final_notice, :final_notice, :lost]
}
