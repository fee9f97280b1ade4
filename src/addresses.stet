// One household's address.
import bytes { Bytes }
import ./names { Street }

pub type Address { pub readonly street: Street }

pub Address is Bytes

pub fn Address.new(street: Street) -> Address { Address { street } }
