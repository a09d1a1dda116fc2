// The cookies of one visit to a page. A visit is anonymous and lasts seconds, so a cookie's path,
// lifetime and other attributes are ignored, and only its domain counts.
import url

data Cookie { name: Text, value: Text, domain: Text, covers_subdomains: Bool }

fn Cookie.is_for(self, host: Str) -> Bool {
  host == @domain or (@covers_subdomains and host.ends_with(".{@domain}"))
}

pub type Jar { cookies: List<Cookie> = [] }

pub fn Jar.new() -> Jar { Jar {} }

fn host_of(address: Str) -> Text? { (try url.parse(try url.repair(address))).normalized_host() }

fn domain_in(attributes: Str) -> Text? {
  for attribute in attributes.split(';') {
    if attribute.cut('=') is (name, some(value)) and name.trim().equals_no_case_ascii("domain") {
      return value.trim().trim_prefix(".").lower_ascii()
    }
  }

  none
}

// Takes a Set-Cookie header from this address, unless it's malformed or is for another site.
pub fn Jar.keep(edit self, address: Str, header: Str) {
  host = host_of(address) else return
  (pair, attributes) = header.cut(';')
  (name, some(value)) = pair.cut('=') else return
  domain = domain_in(attributes else "")
  cookie = Cookie {
    name: name.trim(),
    value: value.trim(),
    domain: domain else host,
    covers_subdomains: domain is not none,
  }

  if not cookie.is_for(host) { return }
  @cookies.retain(held => held.name != cookie.name or held.domain != cookie.domain)
  @cookies.push(cookie)
}

// Returns the Cookie header for this address, or none if it has no cookies.
pub fn Jar.header_for(self, address: Str) -> Text? {
  host = try host_of(address)
  due = @cookies.filter(cookie => cookie.is_for(host))
  if due.is_empty() { none } else { due.map(cookie => "{cookie.name}={cookie.value}").join("; ") }
}
