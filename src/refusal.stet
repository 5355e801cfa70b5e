// Why a request changed nothing. The sender gets "ERR" and the case's name.
pub table Refusal | message: Str {
  unknown         | "that isn't a command"
  syntax          | "the arguments are malformed or out of range"
  room            | "there's no such room"
  version         | "the room has no such version"
  puzzle          | "the room's design has no such puzzle"
  game            | "there's no such game"
  entry           | "the room has no such entry"
  overlap         | "the game before it hadn't stopped by then, or was resumed later"
  over            | "the game was over by then"
  reused          | "the prop used this id for a different event"
  full            | "a quota is used up"
}
