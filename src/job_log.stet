// What's known about one log, apart from its bytes.
import ./policy { Policy }

const id_bytes = ascii_set_where(c => c is 'a'..='z' | 'A'..='Z' | '0'..='9' | '-' | '_' | '.')

pub type LogId = Text where 1 <= it.size <= 200 and it.bytes.all(byte => id_bytes.has(byte))

pub data JobLog { runner: Text, policy: Policy }
