// Why a request changed nothing. The sender gets "ERR" and the case's name.
pub table Refusal | message: Str {
  unknown         | "that isn't a command"
  syntax          | "the arguments are malformed or out of range"
  room            | "there's no such room"
  version         | "the room has no such version"
  full            | "a quota is used up"
}
