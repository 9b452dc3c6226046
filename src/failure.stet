// Why a command stopped. Each case holds the message for the user.
pub type Failure =
  | invalid_input(Text)
  | unknown_layer(Text)
  | leftover_input(Text)
  | same_file(Text)
  | name_taken(Text)
  | read_failed(Text)
  | write_failed(Text)

pub fn Failure.exit_code_and_message(self) -> (u8, Str) {
  match self {
    :invalid_input(message) => (1, message)
    :unknown_layer(message)
      | :leftover_input(message)
      | :same_file(message)
      | :name_taken(message)
      | :read_failed(message) => (2, message)
    :write_failed(message) => (3, message)
  }
}
