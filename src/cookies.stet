// The cookies of one visit to a page. A visit is anonymous and lasts seconds, so all that counts of
// a cookie's attributes is its domain, and whether it has expired when it arrives.
import time
import url

data Cookie { name: Text, value: Text, domain: Text, covers_subdomains: Bool }

fn Cookie.is_for(self, host: Str) -> Bool {
  host == @domain or (@covers_subdomains and host.ends_with(".{@domain}"))
}

pub type Jar { cookies: List<Cookie> = [] }

pub fn Jar.new() -> Jar { Jar {} }

fn host_of(address: Str) -> Text? { (try url.parse(try url.repair(address))).normalized_host() }

// Returns the values that this attribute is given, in order.
fn values_of(attributes: Str, wanted: Str) -> List<Text> {
  attributes.split(';').filter_map(attribute => {
    (name, value) = attribute.cut('=')
    if name.trim().equals_no_case_ascii(wanted) { some(copy (try value).trim()) } else { none }
  })
}

fn domain_in(attributes: Str) -> Text? {
  domains = values_of(attributes, "domain").map(value => value.trim_prefix(".").lower_ascii())
  domains.first_where(domain => not domain.is_empty())
}

const digits = ascii_set("0123456789")

// A Max-Age may be too long for an Int. Returns none if it isn't a number.
fn is_zero_or_less(number: Str) -> Bool? {
  unsigned = number.trim_prefix("-")
  if unsigned.is_empty() or unsigned.skip(0, digits) < unsigned.size { return none }
  number.starts_with("-") or unsigned.bytes.all(digit => digit == '0')
}

// Reads the number that a word begins with, if it has from `fewest` to `most` digits.
fn leading_number(word: Str, fewest: Int, most: Int) -> Int? {
  count = word.skip(0, digits)
  if fewest <= count <= most { word[..count].to_int() } else { none }
}

fn time_in(word: Str) -> Duration? {
  [some(hour), some(minute), some(second), ..] =
    word.split(':').map(part => leading_number(part, 1, 2)) else return none
  if hour < 24 and minute < 60 and second < 60 {
    1h * hour + 1m * minute + 1s * second
  } else {
    none
  }
}

const months = ["jan", "feb", "mar", "apr", "may", "jun", "jul", "aug", "sep", "oct", "nov", "dec"]

fn month_in(word: Str) -> Int? {
  months.find_where(name => word.first_bytes(3).equals_no_case_ascii(name)).map(at => at + 1)
}

const date_separators = ascii_set_where(c => c is not '0'..='9' | ':' | 'A'..='Z' | 'a'..='z')

// Reads a date as a browser does (RFC 6265, 5.1.1), which allows more forms than HTTP does.
fn parse_date(text: Str) -> Moment? {
  var clock: Duration? = none, day: Int? = none, month: Int? = none, year: Int? = none
  for word in text.split_in(date_separators) {
    if clock is none and time_in(word) is some(found) {
      clock = found
    } else if day is none and leading_number(word, 1, 2) is some(found) {
      day = found
    } else if month is none and month_in(word) is some(found) {
      month = found
    } else if year is none and leading_number(word, 2, 4) is some(found) {
      year = if found < 70 { 2000 + found } else if found < 100 { 1900 + found } else { found }
    }
  }

  date = try time.Date.of(try year, try month, try day)
  date.start_of_day() + try clock
}

// Max-Age comes before Expires. Of each, the last that can be read counts.
fn has_expired(attributes: Str, now: Moment) -> Bool {
  by_age = values_of(attributes, "max-age").filter_map(value => is_zero_or_less(value))
  dates = values_of(attributes, "expires").filter_map(value => parse_date(value))
  by_age.last() else (dates.last() is some(end) and end <= now)
}

// Takes a Set-Cookie header from this address, unless it's malformed or is for another site. One
// that has expired only removes the cookie that it would replace.
pub fn Jar.keep(edit self, address: Str, header: Str, now: Moment) {
  host = host_of(address) else return
  (pair, attributes) = header.cut(';')
  (name, some(value)) = pair.cut('=') else return
  domain = domain_in(attributes else "")
  cookie = Cookie {
    name: name.trim(),
    value: value.trim(),
    domain: domain else host,
    covers_subdomains: domain is not none,
  }

  if not cookie.is_for(host) { return }
  @cookies.retain(held => held.name != cookie.name or held.domain != cookie.domain)
  if not has_expired(attributes else "", now) { @cookies.push(cookie) }
}

// Returns the Cookie header for this address, or none if it has no cookies.
pub fn Jar.header_for(self, address: Str) -> Text? {
  host = try host_of(address)
  due = @cookies.filter(cookie => cookie.is_for(host))
  if due.is_empty() { none } else { due.map(cookie => "{cookie.name}={cookie.value}").join("; ") }
}
