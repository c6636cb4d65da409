// Why a command stopped, and what to tell the user.
pub data Stop { reason: Reason, message: LogLine }

pub table Reason | exit_code: u8 {
  not_closed     | 1
  bad_input      | 2
  server_failed  | 3
  data_differs   | 4
}

pub fn stop(reason: Reason, take message: LogLine) -> Stop { Stop { reason, message } }
