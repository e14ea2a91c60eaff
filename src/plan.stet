// The placement plan, as a plain value.
import json { Json }

const name_bytes = ascii_set_where(c => c is 'a'..='z' | '0'..='9' | '-' | '_' | '.')

// Capitals are refused, so that "DB-1" can't slip past a rule about "db-1".
fn is_name(text: Str) -> Bool {
  first = text.get(0) else return false
  text.size <= 63 and first is 'a'..='z' | '0'..='9' and text.bytes.all(c => name_bytes.has(c))
}

// The name of a host, a rack, a machine or a rule.
pub type Name = Text
  where is_name(it),
    "must be 1 to 63 of a-z, 0-9, '-', '_' and '.', and start with a letter or a digit"

pub type Megabytes = Int where 0 <= it <= 1_000_000_000
pub type Cpus = Int where 0 <= it <= 1_000_000

pub data Host { rack: Name, memory_mb: Megabytes, cpus: Cpus }
pub Host is Json
