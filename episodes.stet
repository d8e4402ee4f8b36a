// A bounded store of interleaved episodes, which numbers their fixed-length windows.

pub module
