// Why a run ends early, and with which exit code.
pub table Trouble | exit_code: u8 {
  no_plan         | 1
  bad_input       | 2
  lost_output     | 3
}

pub data Failure { trouble: Trouble, message: Text }

pub fn no_plan(message: Str) -> Failure { Failure { trouble: :no_plan, message } }

pub fn bad_input(message: Str) -> Failure { Failure { trouble: :bad_input, message } }

pub fn lost_output(message: Str) -> Failure { Failure { trouble: :lost_output, message } }
