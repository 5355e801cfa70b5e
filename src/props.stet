// Takes the props' events over UDP. A prop repeats a datagram until it gets a reply, so copies can
// arrive late, out of order and at the same time.
import error
import net
import sha256
import tasks
import server/saved_state
import ./events { PropSignal }
import ./refusal { Refusal }
import ./state { State }
import ./timebase { Timebase }
import ./words { Name }

const max_datagram_size = 512

pub type KeyHash = [u8; 32]

// Whether any datagram with this key could be answered.
pub fn can_carry_key(key: Str) -> Bool {
  shortest = "{key} r p touch a 0s"
  shortest.size <= max_datagram_size and shortest.words().first() == key
}

expect can_carry_key(each("k", "k".repeat(497), "sésame"))
expect not can_carry_key(each("", "k".repeat(498), "open sesame", "open\tsesame", " open"))

data Datagram { sender: net.Peer, bytes: List<u8>, arrived: Moment }

// Gives each datagram a task of its own, until it's canceled or the socket fails.
pub fn serve(socket: net.Socket, key_hash: KeyHash, timebase: Timebase) {
  claim never uses saved_state.Store except [respond]

  tasks.workers<Datagram>(
    limits: tasks.request_limits,
    () => next_datagram(socket, timebase),
    datagram => {
      reply = respond(datagram.bytes, datagram.arrived, key_hash) else return
      _ = Udp.reply(socket, datagram.sender, reply)  // If it's lost, the prop will ask again.
    },
  )
}

fn next_datagram(socket: net.Socket, timebase: Timebase) -> tasks.Next<Datagram> {
  var bytes = List<u8>()
  match Udp.receive(socket, edit bytes, max_datagram_size) {
    :ok(_, sender) => :ok(Datagram { sender, bytes, arrived: timebase.now() })
    :refused | :timed_out => :not_yet
    :closed | :canceled | :malformed => :done
  }
}

// Any reply is final, so there's none if the store fails. A reply never has six words, so two
// servers can't be set to answer each other.
fn respond(bytes: [u8], arrived: Moment, key_hash: KeyHash) -> Text? {
  // A prop is only told OK once its event is saved, and nothing is looked up without the key.
  claim if result is some(reply) and reply.starts_with("OK") { save returned _ }
  claim before save(_, _, _, _, _, _) { is_key(hash: key_hash) returned true }
  claim never uses saved_state.Store except [save]

  [key, room, puzzle, kind, id_word, age] = (try bytes.utf8()).words().list()[..] else return none
  id = try Name.of(id_word)
  if not is_key(key, key_hash) { return "ERR {id} key\n" }

  save(room, puzzle, kind, id, age, arrived) catch e {
    match e {
      Refusal(reason) => return "ERR {id} {reason.name}\n"
      error.Error(failure) => {
        Log.line("can't save an event: {failure}")
        return none
      }
    }
  }

  "OK {id}\n"
}

fn is_key(word: Str, hash: KeyHash) -> Bool {
  claim result == (sha256.sha256(word) == hash)

  sha256.constant_time_eq(sha256.sha256(word), hash)
}

fn save(room_word: Str, puzzle_word: Str, kind: Str, id: Name, age: Str, arrived: Moment) {
  claim if succeeds {
    State.add_prop_event returned _ and saved_state.Database.change returned _
  }

  claim before State.add_prop_event(_, room, puzzle, saved_id, signal, at) {
    room == room_word
      and puzzle == puzzle_word
      and saved_id == id
      and signal.name == kind
      and words.parse_age(age) is some(ago)
      and at == arrived - ago
  }

  room = Name.of(room_word) else fail Refusal.syntax
  puzzle = Name.of(puzzle_word) else fail Refusal.syntax
  signal = PropSignal.from_name(kind) else fail Refusal.syntax
  at = arrived - (words.parse_age(age) else fail Refusal.syntax)
  state.change(draft => draft.add_prop_event(room, puzzle, id, signal, at))
}
