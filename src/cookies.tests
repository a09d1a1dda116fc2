// Gives what's sent to an address, once www.shop.example has set these cookies.
fn sent(headers: [Str], to: Str) -> Text? {
  var jar = Jar.new()
  for header in headers {
    jar.keep("https://www.shop.example/join?from=a b", header, Clock.now())
  }

  jar.header_for(to)
}

test "a cookie goes back to its own host, with its latest value" {
  headers: [Str] = ["a=1; Path=/", "b=x=y", "a=2", "malformed"]
  expect sent(headers, "https://WWW.shop.example/next") == "b=x=y; a=2"
  expect sent(headers, each("https://shop.example", "https://id.www.shop.example")) is none
}

test "a cookie with a domain goes to all of that site, and no other" {
  headers: [Str] = ["a=1; Secure; domain=.Shop.example", "b=2; Domain=forms.example"]
  expect sent(headers, each("https://shop.example", "https://id.shop.example")) == "a=1"
  expect sent(headers, each("https://forms.example", "https://myshop.example")) is none
}

test "an empty Domain keeps a cookie to its own host, and hides no other Domain" {
  expect sent(["a=1; Domain="], "https://id.www.shop.example") is none
  expect sent(["a=1; Domain=; Domain=shop.example"], "https://id.shop.example") == "a=1"
}

test "a deletion leaves a cookie of that name with another domain" {
  expect sent(["a=1; Domain=shop.example", "a=2", "a=; Max-Age=0"], "https://www.shop.example")
    == "a=1"
}

test "whatever its lifetime says, a cookie leaves the others alone" (lifetime: Text) {
  header = "b=2; {each("Expires", "Max-Age")}={lifetime}"
  expect (sent(["a=1", header], "https://www.shop.example") else "").starts_with("a=1")
}
