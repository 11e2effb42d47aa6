// The sales representatives.
import json { Json }
import tzdata
import ./calendar { Shift }
import ./names { Name }

// Managers choose these, so that a territory plan is easy to read.
pub type RepId = Text
  where 1 <= it.size <= 64 and it.bytes.all(byte => byte is 'a'..='z' | '0'..='9' | '-'),
    "must be 1 to 64 of a-z, 0-9 and -"

pub type ZoneName = Text
  where tzdata.load(it) is not none, "must be a time zone, such as Europe/Berlin"

pub type Hours = List<Shift> where it.size <= 50

pub data Rep is Json { name: Name, time_zone: ZoneName, hours: Hours }
