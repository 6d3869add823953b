// Domain names, which are compared in one spelling: lower case, with no final dot.

// An international name has to be in its xn-- form.
pub type Name = Text where is_name(it)

const max_name_size = 253  // This limit is the DNS's.
const label_characters = ascii_set_where(c => c is 'a'..='z' | '0'..='9' | '-' | '_')

pub fn is_name(name: Str) -> Bool {
  name.size <= max_name_size
    and name.split('.')
      .all(label => not label.is_empty() and label.skip(0, label_characters) == label.size)
}

pub fn normalize(name: Str) -> Text { name.trim_suffix(".").lower_ascii() }

// Returns whether `name` is `parent` or one of its subdomains. Both have to be normalized.
pub fn is_within(name: Str, parent: Str) -> Bool {
  claim result == (name == parent or name.bytes.ends_with(['.'] + parent.bytes))

  prefix = name.bytes.strip_suffix(parent) else return false
  prefix.is_empty() or prefix.last() == '.'
}

test normalize {
  "Mail.Example.COM." => "mail.example.com"
  ""                  => ""
}

test is_name {
  "_dmarc.xn--bcher-kva.example" => true
  "com"                          => true
  ""                             => false
  "a..com"                       => false
  "example.com."                 => false
  "me@example.com"               => false
}

test is_within {
  "example.com", "example.com"              => true
  "a.b.example.com", "example.com"          => true
  "notexample.com", "example.com"           => false
  "example.com.evil.example", "example.com" => false
  "com", "example.com"                      => false
  "", "example.com"                         => false
}
