// Takes + for a probe that passed and - for one that failed, and gives each verdict's first letter.
fn verdicts(probes: Str) -> Text {
  var health = Health.new(), letters = ""
  for probe in probes.chars { letters.add(health.judge(probe == '+').name.first_bytes(1)) }
  letters
}

test verdicts {
  "+++-+++"   => "uuwuuuw"
  "----+++"   => "uubbuuw"
  "-+-+-+-"   => "uuuubub"
  "---+++---" => "uubuuwuub"
}

fn probe_with(reply: web.SendResult) -> Text? {
  with Http = web.FakeHttp { replies: [reply] } {
    probe(Page { url: "https://shop.example/join", must_contain: "Sign up" })
  }
}

test "a page works if it responds with a 2xx status and the expected text" {
  expect probe_with(web.reply(200, "<h1>Sign up</h1>")) is none
  expect probe_with(web.reply(200, "<h1>Back soon</h1>")) == "it lacks the expected text"
  expect probe_with(web.reply(404, "Sign up")) == "it responded with status 404"
  expect probe_with(web.reply(302, "Sign up")) == "it responded with status 302"
  expect probe_with(:timed_out) is not none
}
