// Why a request was refused. The client gets "ERR", the code and the message.

pub type Code =
  | command  // The line isn't a command.
  | invalid  // An argument is missing, malformed or out of range.
  | token    // The token isn't valid.
  | denied   // This connection may not do that.
  | unknown  // Nothing has that name.
  | exists   // That name is taken.
  | full     // A quota has been reached.
  | later    // Nothing was done, and a later try may work.

pub data Rejection { code: Code, message: Text }

pub fn invalid(message: Str) -> Rejection { Rejection { code: :invalid, message } }

pub fn unknown(kind: Str, name: Str) -> Rejection {
  Rejection { code: :unknown, message: "there's no {kind} named '{name}'" }
}

pub fn wrong_token() -> Rejection {
  Rejection { code: :token, message: "that token isn't valid" }
}
