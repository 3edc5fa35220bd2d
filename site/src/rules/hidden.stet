// A value that can only be read by a call, so that a claim can list all the code that reads it.
pub type Hidden<T> { value: T }

pub fn hide<T>(take value: T) -> Hidden<T> { Hidden { value } }

pub fn Hidden.peek(self) -> read T { @value }
