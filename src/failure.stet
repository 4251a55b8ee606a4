// Why a run stops early. main prints the message, and chooses the exit code by the case.

pub type Failure = bad_input(Text) | write_failed(Text)
