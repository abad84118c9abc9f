// Why a run ends early, with its exit code.
import io

pub type Stop { pub readonly exit_code: u8, pub readonly message: Text }
  claim @exit_code != 0

// An input isn't what it should be.
pub fn refused(take message: Text) -> Stop { Stop { exit_code: 1, message } }

// The command line is wrong, or names a file that can't be read.
pub fn cannot_start(take message: Text) -> Stop { Stop { exit_code: 2, message } }

pub fn output_lost(take message: Text) -> Stop { Stop { exit_code: 3, message } }

pub fn cannot_write(error: io.Error) -> Stop { output_lost(error.unquoted()) }
