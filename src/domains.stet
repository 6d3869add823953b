// Domain names, which are compared in one spelling: lower case, with no final dot.

pub fn normalize(name: Str) -> Text { name.trim_suffix(".").lower_ascii() }

// Returns whether `name` is `parent` or one of its subdomains. Both have to be normalized.
pub fn is_within(name: Str, parent: Str) -> Bool {
  claim result == (name == parent or name.bytes.ends_with(['.'] + parent.bytes))

  prefix = name.bytes.strip_suffix(parent) else return false
  prefix.is_empty() or prefix.last() == '.'
}

test normalize {
  "Mail.Example.COM." => "mail.example.com"
  ""                  => ""
}

test is_within {
  "example.com", "example.com"              => true
  "a.b.example.com", "example.com"          => true
  "notexample.com", "example.com"           => false
  "example.com.evil.example", "example.com" => false
  "com", "example.com"                      => false
  "", "example.com"                         => false
}
