// Probes a sign-up page, and judges from the latest probes whether it works.
import html
import tasks
import url
import web
import extra/mime
import ./config { Page }
import ./cookies { Jar }

const probes_kept = 5
const failures_to_break = 3
const passes_to_recover = 3

const max_redirects = 10
const time_to_load = 10s

// What a browser asks for, when it loads a page.
const accepted_types = "text/html,application/xhtml+xml,application/xml;q=0.9,*/*;q=0.8"

const any_ascii = ascii_set_where(_ => true)

fn fetch(page: Page, address: Str, jar: Jar) -> web.SendResult {
  cookie = jar.header_for(address)
  var headers: List<(Str, Str)> = [("accept", accepted_types)]
  if cookie is some(value) { headers.push(("cookie", value)) }
  request = web.Request {
    headers,
    credential_headers: web.allow_credential_headers(),  // They're the site's own cookies.
    truncate_body: true,
    decompress: true,
    allow_close_delimited: true,
  }

  web.send_public(web.full_url(address), request, also: [page.url.origin()])
}

// An address that isn't UTF-8 has its bytes percent-encoded, as a browser's would be.
fn location_of(response: web.Response) -> Text? {
  raw = try response.headers.bytes("location")
  if raw.utf8() is some(text) { copy text } else { raw.percent_encode(any_ascii) }
}

// Follows redirects to the page's own site, or to any public one. The client can do either, but not
// both in one call.
fn visit(page: Page) -> web.SendResult {
  var address: Text = Str(page.url), redirects = 0, jar = Jar.new()
  loop {
    answer = fetch(page, address, jar)
    if redirects == max_redirects or answer.status() is not some(301 | 302 | 303 | 307 | 308) {
      return answer
    }

    :response(response) = answer else return answer
    location = location_of(response) else return answer
    for header in response.headers.all("set-cookie") { jar.keep(address, header, Clock.now()) }
    address = url.resolve(address, location) else return answer
    redirects += 1
  }
}

// Reads the body in its declared charset, or as UTF-8 if it has none, whatever bad bytes it has.
fn decoded_source(response: web.Response) -> Text {
  content_type = response.header("content-type") else ""
  mime.decode_web_page_strict(response.body, content_type) catch e {
    match e {
      mime.DecodeError(:no_charset) => response.lossy_text()  // The lossy decoder would guess.
      else => mime.decode_web_page_lossy(response.body, content_type)
    }
  }
}

// The text may have been copied from the page's source, or from the page as a visitor sees it.
fn has_text(response: web.Response, text: Str) -> Bool {
  response.body.contains(text) or html.unescape(decoded_source(response)).contains(text)
}

// Visits the page as a customer would, and returns what's wrong with it, if anything.
pub fn probe(page: Page) -> Text? {
  answer = tasks.limit_waits(time_to_load, () => visit(page))
  :response(response) = answer else return answer.describe()
  if not response.ok() { return "it responded with status {response.status}" }
  if not has_text(response, page.must_contain) { return "it lacks the expected text" }
  none
}

pub type Verdict = broken | working | undecided

// `probes` says whether each of the latest ones passed, oldest first.
pub type Health { probes: List<Bool> = [] }

pub fn Health.new() -> Health { Health {} }

// Adds a probe's result. One blip doesn't break a page, but failing more often than not does.
pub fn Health.judge(edit self, passed: Bool) -> Verdict {
  claim @probes == (old @probes + [passed]).last_items(5)
  claim (result is :broken) == (not passed and @probes.count(each_passed => not each_passed) >= 3)
  claim (result is :working) == (@probes.size >= 3 and not @probes.last_items(3).has(false))

  @probes.push(passed)
  @probes = copy @probes.last_items(probes_kept)
  if not passed {
    failures = @probes.count(each_passed => not each_passed)
    return if failures >= failures_to_break { :broken } else { :undecided }
  }

  latest = @probes.last_items(passes_to_recover)
  if latest.size == passes_to_recover and not latest.has(false) { :working } else { :undecided }
}
