// Takes + for a probe that passed and - for one that failed, and gives each verdict's first letter.
fn verdicts(probes: Str) -> Text {
  var health = Health.new(), letters = ""
  for probe in probes.chars { letters.add(health.judge(probe == '+').name.first_bytes(1)) }
  letters
}

test verdicts {
  "+++-+++"   => "uuwuuuw"
  "----+++"   => "uubbuuw"
  "-+-+-+-"   => "uuuubub"
  "---+++---" => "uubuuwuub"
}

fn probe_with(reply: web.SendResult, must_contain: Str = "Sign up") -> Text? {
  with Http = web.FakeHttp { replies: [reply] } {
    probe(Page { url: "https://shop.example/join", must_contain })
  }
}

test "a page works if it responds with a 2xx status and the expected text" {
  expect probe_with(web.reply(200, "<h1>Sign up</h1>")) is none
  expect probe_with(web.reply(200, "<h1>Back soon</h1>")) == "it lacks the expected text"
  expect probe_with(web.reply(404, "Sign up")) == "it responded with status 404"
  expect probe_with(web.reply(302, "Sign up")) == "it responded with status 302"
  expect probe_with(:timed_out) is not none
}

fn is_found(text: Str, source: [u8], content_type: Str = "text/html") -> Bool {
  var reply = web.reply(200, "", [("content-type", content_type)])
  if edit reply is :response(response) { response.body = copy source }
  probe_with(reply, must_contain: text) is none
}

fn latin_1(text: Str) -> List<u8> { text.char_list().map(letter => u8(Int(letter))) }

test "the text is found through character references" {
  expect is_found("Sign up & save", "<h1>Sign up &amp; save</h1>")
  expect is_found("Let's get started", "Let&#39;s get started")
  expect is_found("Créer", "Cr&eacute;er")
  expect not is_found("Sign up & save", "Back soon &amp; sorry")
}

test "the text is found in the charset that the header or a meta tag declares" {
  expect is_found("Créer", latin_1("Créer"), "text/html; charset=ISO-8859-1")
  expect is_found("Créer", latin_1(`<meta charset="iso-8859-1">Créer`))
}

test "the text is found in the source as it's written" {
  text = each(`<form id="signup"`, "Sign up &amp; save")
  expect is_found(text, text)
}
