// Why a call was refused or had to stop.

pub type Code =
  | bad_request
  | bad_csv
  | too_large
  | name_taken
  | unknown_table
  | in_use
  | busy
  | full
  | shutting_down
  | internal

// Programs go by the code, and the message is for people.
pub data Refusal { code: Code, message: Text }

pub fn refusal(code: Code, message: Str) -> Refusal { Refusal { code, message } }

pub fn short_of_memory() -> Refusal { refusal(:full, "the server is short of memory") }

pub fn shutting_down() -> Refusal { refusal(:shutting_down, "the server is shutting down") }
