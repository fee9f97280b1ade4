// Unpacks the samples of saved data that tests keep in base64.
import bytes { Bytes }
import codec

// A long sample may be broken into lines.
pub fn unpacked(sample: Str) -> List<u8> {
  codec.from_base64(sample.replace("\n", "")) else panic("not base64")
}

pub fn decoded<T: Bytes<bytes.Anywhere> + Owned>(sample: Str) -> T {
  bytes.try_decode<T>(unpacked(sample)) else panic("unreadable sample")
}
