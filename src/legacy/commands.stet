// Replays the commands that only earlier builds logged, each by the rule that it was run under. No
// request comes here. These are needed for as long as such a log may have to be opened.
part of engine

// Earlier builds refused every load under a loaded ID, even an exact repeat. The log has which
// commands were refused, and the server won't start if a replay disagrees.
fn legacy_load(edit office: Office, id: ClusterId, listed: NewAddresses) -> Answer {
  if office.cluster(id) is not none { fail Refusal.cluster_exists }
  office.load(id, listed)
  :loaded
}

// Earlier builds had no shifts, so they handed out the first cluster in the queue.
fn legacy_hand_out(edit office: Office, name: Enumerator) -> Answer {
  :handed_out(office.hand_out(name, shifts.whole_day, shifts.no_parts))
}

// Earlier builds ended a booking at any new attempt. It has to stay ended, or the handouts that
// follow in their log could go to other enumerators than the ones who were told of them.
fn legacy_report(edit office: Office, id: AddressId, attempt: Attempt) -> Answer {
  is_repeat = office.address(id) is some(address) and address.attempts.has(attempt)
  updated = office.report(id, attempt)
  :reported(if is_repeat { updated } else { office.legacy_end_booking(id) })
}
