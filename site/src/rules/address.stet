// Web addresses, as the keeper types them and as the book keeps them.
import unicode
import url

pub type Address = Text where is_web_address(it), "must be an http or https address"

fn is_web_address(text: Str) -> Bool { text.starts_with("https://") or text.starts_with("http://") }

// Reads what someone typed or pasted. People leave out the scheme, so https is assumed.
pub fn read(typed: Str) -> Address? {
  trimmed = unicode.trim(typed)
  whole = if trimmed.contains("://") { "{trimmed}" } else { "https://{trimmed}" }
  repaired = try url.repair(whole)
  parts = try url.parse(repaired)
  host = try parts.normalized_host()

  // A lone word is a name, and text with an "@" before its host is an e-mail address.
  if not host.has('.') or parts.userinfo is not none { return none }

  // A URL's grammar lets a host have brackets and quotes, but no real one does.
  if not host.bytes.all(c => c is 'a'..='z' | '0'..='9' | '.' | '-' | '_') { return none }
  Address.of(try parts.text())
}

// The address as one would say it, without its scheme, its "www." or a closing slash.
pub fn short(address: Str) -> Text {
  rest = address.cut_text("://").1 else address
  bare = rest.strip_prefix("www.") else rest
  bare.strip_suffix("/") else bare
}

// Two addresses with the same key lead to the same site. The path counts, since many people share
// a host, as in tilde.example/~ann and tilde.example/~bo.
pub fn key(address: Str) -> Text {
  (scheme, rest) = address.cut('#').0.cut_text("://")
  located = rest else return short(scheme)
  host = located[..located.bytes.find_where(c => c is '/' | '?') else located.size]
  usual_port = if scheme == "https" { ":443" } else { ":80" }
  bare_host = (host.strip_suffix(usual_port) else host).lower_ascii()
  short("{scheme}://{bare_host}{located[host.size..]}")
}
