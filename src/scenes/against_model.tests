// Takes random steps on the whole server, and compares each reply with the slow model's.
import random
import server/scenarios
import ../addresses { DayPart }
import ../clusters { NewAddress }
import ../model { any_attempt, any_shift }
import ../names { AddressId, ClusterId, Enumerator, Id }
import ../server_model { Asker, ServerModel, joined, street_of }
import ./helpers {
  Ending, everyone, handhelds, receive, reconnect, restart, send, sign_in, waiting_reply,
  with_server,
}

with scenarios

const cluster_ids: List<ClusterId> = List.filled_by(6, number => ClusterId("c{number}"))

const address_ids: List<AddressId> = List.filled_by(12, number => AddressId("a{number}"))

fn pick<T: Copy>(edit rng: random.Rng, choices: [T]) -> T { choices[rng.below(choices.size)] }

// It's usually one that the enumerator hasn't returned, so that most requests are accepted.
fn likely_cluster(model: ServerModel, edit rng: random.Rng, name: Enumerator) -> ClusterId {
  theirs = model.office.unreturned(name)
  pick(edit rng, if not theirs.is_empty() and rng.below(5) > 0 { theirs } else { cluster_ids })
}

fn load_any(edit model: ServerModel, edit rng: random.Rng) {
  id = pick(edit rng, cluster_ids)
  ids = List.filled_by(1 + rng.below(3), _ => pick(edit rng, address_ids))
  fresh = ids.map(address => NewAddress { id: address, street: street_of(address, id) })
  listed = model.office.any_load(edit rng, id, fresh)
  lines = listed.map(entry => "{entry.id} {entry.street}").join("\n")
  expect send("sue", "LOAD {id} {listed.size}\n{lines}") == model.load(id, listed)
}

fn make_request(edit model: ServerModel, edit rng: random.Rng, name: Enumerator) {
  cluster = likely_cluster(model, edit rng, name)
  match rng.below(8) {
    0 | 1 => {
      shift = if rng.below(4) == 0 { [] } else { any_shift(edit rng) }
      seconds = if shift.is_empty() { "" } else { ["", "0", "86400"][rng.below(3)] }
      expect send("{name}", "NEXT {joined(shift)} {seconds}".trim_end())
        == model.next(Asker { name, shift }, will_wait: seconds != "0")
    }
    2 => expect send("{name}", "RETURN {cluster}") == model.return_cluster(cluster, name)
    else => {
      members = model.office.members.filter(member => member.1 == cluster).map(member => member.0)
      id = pick(edit rng, members + [pick(edit rng, address_ids)])
      attempt = any_attempt(edit rng, name)
      expect send("{name}", "REPORT {id} {attempt.outcome.name} {attempt.day} {attempt.part.name}")
        == model.report(id, attempt)
    }
  }
}

fn take_step(edit model: ServerModel, edit rng: random.Rng) {
  name = Enumerator(Id(pick(edit rng, handhelds)))
  match rng.below(46) {
    0 => {
      restart(pick(edit rng, Ending.all))
      reconnect(everyone)
      model.line.clear()
      expect_same_records(model)
    }
    1 | 2 => {
      reconnect(["{name}"])
      model.line.retain(asker => asker.name != name)
    }
    3..=7 => {
      cluster = likely_cluster(model, edit rng, name)
      expect send("sue", "RECALL {cluster} {name}") == model.recall(cluster, name)
    }
    8..=10 => load_any(edit model, edit rng)
    11..=16 => {
      (id, part) = (pick(edit rng, address_ids), pick(edit rng, DayPart.all))
      expect send("sue", "BOOK {id} {part.name}") == model.book(id, part)
    }
    else => if not model.line.any(asker => asker.name == name) {
      make_request(edit model, edit rng, name)
    }
  }
}

fn expect_same_records(model: ServerModel) {
  requests = cluster_ids.map(id => "CLUSTER {id}") + address_ids.map(id => "HISTORY {id}")
  replies = cluster_ids.map(id => model.cluster(id)) + address_ids.map(id => model.history(id))
  expect send("sue", requests.join("\n")) == replies.join("\n")
}

test "every reply and the line agree with the model, through drops and restarts" (seed: u32) {
  with_server(() => {
    var model = ServerModel {}, rng = random.new(seed)
    sign_in(everyone)
    for _ in 0..150 {
      take_step(edit model, edit rng)
      if model.serve_line() is some((name, handout)) { expect receive("{name}") == handout }
      expect waiting_reply() == model.waiting()
      expect send("sue", "DUE\nOPEN") == "{model.due()}\n{model.open()}"
    }

    expect_same_records(model)
  })
}
