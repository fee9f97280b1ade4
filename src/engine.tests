import codec

// If it were read as a recall, reports that the log has as refused would be accepted on replay.
test "a return or a recall that an earlier build logged is read as a return" {
  logged = codec.from_base64("ws2gQ2VsbUNhbm4=") else panic("not base64")
  expect bytes.try_decode<Command>(logged) == :give_back(ClusterId("elm"), Enumerator("ann"))
}
