// The reasons that a run can end without a report. Each holds the message for the user.
pub type Failure = bad_input(Text) | lost_output(Text)
