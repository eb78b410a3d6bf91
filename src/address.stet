// Stands for where a connection comes from, which is one IPv4 address or one IPv6 /48.
pub type Address = u64
