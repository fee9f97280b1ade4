// Reads requests from a connection. README.md describes the protocol.
import time
import server/listener
import ./addresses { DayPart, Outcome }
import ./clusters { NewAddress, NewAddresses }
import ./names { AddressId, ClusterId, Enumerator, Id, Street }
import ./shifts { DayParts, parts_where }

const max_line_size = 512
const max_cluster_size = 1_000
const max_wait_seconds = 86_400

pub type Request =
  | load(cluster: ClusterId, listed: NewAddresses)
  | cluster(ClusterId)
  | history(AddressId)
  | recall(cluster: ClusterId, from: Enumerator)
  | book(address: AddressId, part: DayPart)
  | waiting
  | due
  | open
  | next(shift: DayParts?, limit: Duration?)
  | report(address: AddressId, outcome: Outcome, day: time.Date, part: DayPart)
  | return_cluster(ClusterId)

// What arrived isn't a request, so there's no telling where the next one starts.
pub data BadRequest {}

// Reads the first line of a connection, and returns its token.
pub fn read_hello(edit connection: listener.Connection) -> Text {
  line = read_line(edit connection)
  line.strip_prefix("HELLO ") else fail BadRequest {}
}

pub fn read(edit connection: listener.Connection) -> Request {
  line = read_line(edit connection)
  match line.words().list() {
    ["LOAD", cluster, count] =>
      :load(ClusterId(parse_id(cluster)), read_addresses(edit connection, count))
    ["CLUSTER", cluster] => :cluster(ClusterId(parse_id(cluster)))
    ["HISTORY", address] => :history(AddressId(parse_id(address)))
    ["RECALL", cluster, from] => :recall(ClusterId(parse_id(cluster)), Enumerator(parse_id(from)))
    ["BOOK", address, part] => :book(AddressId(parse_id(address)), parse_part(part))
    ["WAITING"] => :waiting
    ["DUE"] => :due
    ["OPEN"] => :open
    ["NEXT"] => :next(none, none)
    ["NEXT", shift] => :next(parse_shift(shift), none)
    ["NEXT", shift, seconds] => :next(parse_shift(shift), parse_limit(seconds))
    ["REPORT", address, outcome, day, part] => :report(
      AddressId(parse_id(address)),
      Outcome.from_name(outcome) else fail BadRequest {},
      time.Date.parse(day) else fail BadRequest {},
      parse_part(part),
    )
    ["RETURN", cluster] => :return_cluster(ClusterId(parse_id(cluster)))
    else => fail BadRequest {}
  }
}

fn read_line(edit connection: listener.Connection) -> Text {
  connection.read_line(max_line_size).into_text() else fail BadRequest {}
}

fn read_addresses(edit connection: listener.Connection, count_word: Str) -> NewAddresses {
  count = count_word.parse_digits(10) else fail BadRequest {}
  if count > max_cluster_size { fail BadRequest {} }

  var listed = List<NewAddress>()
  for _ in 0..Int(count) { listed.push(parse_address(read_line(edit connection))) }
  NewAddresses.of(listed) else fail BadRequest {}
}

fn parse_address(line: Str) -> NewAddress {
  (id, some(rest)) = line.cut(' ') else fail BadRequest {}
  street = Street.of(rest.trim()) else fail BadRequest {}
  NewAddress { id: AddressId(parse_id(id)), street }
}

fn parse_part(word: Str) -> DayPart { DayPart.from_name(word) else fail BadRequest {} }

fn parse_shift(word: Str) -> DayParts {
  var named = List<DayPart>()
  for name in word.split(',') {
    part = parse_part(name)
    if named.has(part) { fail BadRequest {} }
    named.push(part)
  }

  parts_where(part => named.has(part))
}

fn parse_limit(word: Str) -> Duration {
  seconds = word.parse_digits(10) else fail BadRequest {}
  if seconds > max_wait_seconds { fail BadRequest {} }
  Duration.from_seconds(Int(seconds))
}

fn parse_id(word: Str) -> Id { Id.of(word) else fail BadRequest {} }
