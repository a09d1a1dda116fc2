import zone { Zone }
import web/paths

// Takes + for a probe that passed and - for one that failed, and gives each verdict's first letter.
fn verdicts(probes: Str) -> Text {
  var health = Health.new(), letters = ""
  for probe in probes.chars { letters.add(health.judge(probe == '+').name.first_bytes(1)) }
  letters
}

test verdicts {
  "+++-+++"   => "uuwuuuw"
  "----+++"   => "uubbuuw"
  "-+-+-+-"   => "uuuubub"
  "---+++---" => "uubuuwuub"
}

fn probe_with(reply: web.SendResult, must_contain: Str = "Sign up") -> Text? {
  with Http = web.FakeHttp { replies: [reply] } {
    probe(Page { url: "https://shop.example/join", must_contain })
  }
}

test "a page works if it responds with a 2xx status and the expected text" {
  expect probe_with(web.reply(200, "<h1>Sign up</h1>")) is none
  expect probe_with(web.reply(200, "<h1>Back soon</h1>")) == "it lacks the expected text"
  expect probe_with(web.reply(404, "Sign up")) == "it responded with status 404"
  expect probe_with(web.reply(302, "Sign up")) == "it responded with status 302"
  expect probe_with(:timed_out) is not none
}

fn is_found(text: Str, source: [u8], content_type: Str = "text/html") -> Bool {
  var reply = web.reply(200, "", [("content-type", content_type)])
  if edit reply is :response(response) { response.body = copy source }
  probe_with(reply, must_contain: text) is none
}

fn latin_1(text: Str) -> List<u8> { text.char_list().map(letter => u8(Int(letter))) }

test "the text is found through character references" {
  expect is_found("Sign up & save", "<h1>Sign up &amp; save</h1>")
  expect is_found("Let's get started", "Let&#39;s get started")
  expect is_found("Créer", "Cr&eacute;er")
  expect not is_found("Sign up & save", "Back soon &amp; sorry")
}

test "the text is found in the charset that the header or a meta tag declares" {
  expect is_found("Créer", latin_1("Créer"), "text/html; charset=ISO-8859-1")
  expect is_found("Créer", latin_1(`<meta charset="iso-8859-1">Créer`))
}

test "the text is found in the source as it's written" {
  text = each(`<form id="signup"`, "Sign up &amp; save")
  expect is_found(text, text)
}

table Letter | shown: Str | named: Str | windows_1252: u8 {
  plain      | "a"        | "a"        | 0x61
  ampersand  | "&"        | "&amp;"    | 0x26
  apostrophe | "'"        | "&apos;"   | 0x27
  accent     | "é"        | "&eacute;" | 0xe9
  euro       | "€"        | "&euro;"   | 0x80
}

type Spelling = literal | named | decimal | hex

// A byte order mark, a header and a meta tag can each declare a page's charset.
table Charset     | content_type: Str                  | start: Str {
  undeclared      | "text/html"                        | ""
  no_content_type | ""                                 | ""
  unknown         | "text/html; charset=none"          | ""
  utf8_header     | "text/html; charset=utf-8"         | `<meta charset="latin1">`
  utf8_mark       | "text/html"                        | "\u{feff}"
  latin_header    | `Text/HTML;Charset="windows-1252"` | ""
  latin_meta      | "text/html"                        | "<meta charset=ISO-8859-1>"
  latin_pragma    | ""                                 | `<meta http-equiv="Content-Type" content="text/html; charset=latin1">`
}

fn written(letter: Letter, spelling: Spelling, charset: Charset) -> List<u8> {
  code = Int(letter.shown.char_list()[0])
  is_latin = charset is :latin_header | :latin_meta | :latin_pragma
  match spelling {
    :literal => if is_latin { [letter.windows_1252] } else { copy letter.shown.bytes }
    :named => copy letter.named.bytes
    :decimal => concat(["&#{code};"])
    :hex => concat(["&#x{code.hex(1)};"])
  }
}

test "however a page is written, a text is found just if a visitor sees it" (
  letters: List<(Letter, Spelling)>,
  other: Letter,
  charset: Charset,
  has_bad_byte: Bool,
) {
  var source = concat([charset.start, "<p>["]), seen = ""
  for (letter, spelling) in letters {
    source.extend(written(letter, spelling, charset))
    seen.add(letter.shown)
  }

  source.extend("]</p>")
  if has_bad_byte { source.push(0xff) }
  expect is_found("[{seen}]", source, charset.content_type)
  expect not is_found("[{seen}{other.shown}]", source, charset.content_type)
}

test "a page that declares no charset is read as UTF-8, and nothing is guessed" {
  expect not is_found("Créer", latin_1("Créer"))
  expect is_found("Créer & save", concat([latin_1("é"), "Créer &amp; save"]))
}

test "case, spacing and tags have to match, and references are read only once" {
  source = each(
    "sign up &amp; save",
    "Sign up  &amp; save",
    "Sign&nbsp;up &amp; save",
    "<b>Sign up</b> &amp; save",
    "Sign up &amp;amp; save",
  )
  expect not is_found("Sign up & save", source)
}

// Probes a page that redirects to `location`, when `target` is the only other address that works.
fn follows(location: [u8], target: Str) -> Bool {
  headers = web.Headers { head: concat(["Location: ", location, "\r\n"]) }
  replies: List<web.SendResult> = [:response(web.Response { status: 302, headers })]
  with Http = web.FakeHttp { replies, by_url: Map.of_pairs([(copy target, web.reply(200))]) } {
    probe(Page { url: "https://shop.example/join", must_contain: "" }) is none
  }
}

test "a redirect is followed even if its address isn't UTF-8" {
  expect follows("/café", "https://shop.example/caf%C3%A9")
  expect follows(latin_1("/café"), "https://shop.example/caf%E9")
}

test "a path that could be read as overlong UTF-8 isn't followed, however it's written" {
  expect not follows("/%FE%80", "https://shop.example/%FE%80")
  expect not follows(['/', 0xfe, 0x80], "https://shop.example/%FE%80")
}

type HighByte = Int where 128 <= it <= 255

test "whatever bytes a redirect has, it leads where it would if the site had encoded them" (
  high: List<HighByte>,
) {
  raw = high.map(byte => u8(byte))
  coded = high.map(byte => "%{byte.hex(2).upper_ascii()}").join("")
  expect follows(concat(["/a?q=", raw]), "https://shop.example/a?q={coded}")

  // Some paths are never sent, even if the site has encoded them itself.
  path = "/a%20b%20c{coded}"
  expect follows(concat(["/a%20b c", raw]), "https://shop.example{path}")
    == paths.is_safe_target(path)
  expect not follows(concat(["http://10.0.0.1/a", raw]), "http://10.0.0.1/a{coded}")
}

// Gives the Cookie header that a page gets back, once it has redirected with each of these.
fn cookie_after(headers: [Str]) -> Text? {
  replies = headers.map(header => web.reply(302, "", [("set-cookie", header), ("location", "/")]))
  with Http = web.FakeHttp { replies } {
    _ = probe(Page { url: "https://shop.example/join", must_contain: "" })
    Http.sent[headers.size].header("cookie").map(value => copy value)
  }
}

table MaxAge   | attribute: Str                    | is_alive: Bool? {
  absent       | ""                                | none
  empty        | "; Max-Age="                      | none
  not_a_number | "; Max-Age=0s"                    | none
  zero         | "; Max-Age=0"                     | false
  padded_zero  | ";max-age = 00 "                  | false
  negative     | "; MAX-AGE=-99999999999999999999" | false
  positive     | "; Max-Age=060"                   | true
  huge         | "; Max-Age=99999999999999999999"  | true
}

table DateForm | pattern: Str {
  usual        | "%a, %d %b %Y %H:%M:%S GMT"
  dashes       | "%a, %d-%b-%Y %H:%M:%S GMT"
  short_year   | "%a, %d-%b-%y %H:%M:%S GMT"
  long_names   | "%A, %-d %B %y %H:%M:%S UTC"
  asctime      | "%a %b %e %H:%M:%S %Y"
  script       | "%a %b %d %Y %H:%M:%S GMT+0000 (UTC)"
  no_time      | "%d %b %Y"
}

table Domain | attribute: Str {
  absent     | ""
  empty      | "; Domain="
  blank      | "; domain= ; Path=/"
  own        | "; Domain=shop.example"
}

// From 1970 to 2069, which a browser can read from two digits.
type DayNumber = Int where 0 <= it <= 36_500

test "however a cookie is written, it replaces the old one, and is sent unless it has expired" (
  domain: Domain,
  max_age: MaxAge,
  expires: (DayNumber, DateForm)?,
  is_reversed: Bool,
) {
  var attributes: List<Text> = [domain.attribute, max_age.attribute], is_past = false
  if expires is some((day, form)) {
    moment = Moment.epoch() + 24h * day + 1m
    attributes.push("; Expires={Zone.new_utc().format(form.pattern, moment)}")
    is_past = moment < Clock.now() and form is not :no_time
  }

  if is_reversed { attributes.reverse() }
  sent = cookie_after(["other=1", "sid=old", "sid=new{attributes.join("")}"])
  is_alive = max_age.is_alive else (not is_past)
  expect sent == if is_alive { "other=1; sid=new" } else { "other=1" }
}
