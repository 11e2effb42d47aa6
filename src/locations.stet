// Locations are ISO 3166 codes: a country such as DE, or a part of one such as US-CA.

pub type Location = Text where is_location(it), "must be a code such as DE or US-CA"

fn is_location(code: Str) -> Bool {
  (country, region) = code.cut('-')
  if country.size != 2 or not country.bytes.all(byte => byte is 'A'..='Z') { return false }
  letters = region else return true
  1 <= letters.size <= 3 and letters.bytes.all(byte => byte is 'A'..='Z' | '0'..='9')
}

expect is_location(each("DE", "US-CA", "FR-75C"))
expect not is_location(each("", "de", "DEU", "US-", "US-CA-1", "-CA"))

// A country contains its regions.
pub fn contains(area: Location, location: Location) -> Bool {
  claim result == if area.size == 2 { location.starts_with(area) } else { location == area }

  area == location or area == location.cut('-').0
}

expect contains("US", each("US", "US-CA")) and contains("US-CA", "US-CA")
expect not contains("US-CA", each("US", "US-TX", "CA")) and not contains("CA", "US-CA")
