// Asks before a change that would cancel loans.
import widgets/dialog
import ../../src/dry_runs { Proposal }

const most_to_list = 4

// Each of these returns whether to go ahead.

pub fn confirm_proposal(proposal: Proposal) -> Bool {
  loans = await Server.dry_runs.of_proposal(proposal)
  await confirm_cancelling(loans)
}

pub fn confirm_cancelling(loans: List<Text>) -> Bool {
  if loans.is_empty() { return true }
  var listed = loans[..min(loans.size, most_to_list)].join("; ")
  if loans.size > most_to_list { listed.add("; and {loans.size - most_to_list} more") }

  await dialog.confirm(
    "This would cancel {loans.size.with_noun("loan", "loans")}",
    detail: "{listed}. The teachers will be told.",
    accept: "Go ahead",
    decline: "Go back",
    is_destructive: true,
  )
}
