// Reads the XML of DMARC aggregate reports with Go's encoding/xml. feedback.go answers the port.
//
// Go only finds the elements. Every value comes back as trimmed text, which is empty if the element
// is missing, so that all the checking of values is done in Stet. Go refuses a report whose
// elements are repeated, misspelt or misplaced, since Stet would never see what was dropped.
import glue

pub data Feedback {
  org_name: Text,
  email: Text,
  report_id: Text,
  begin: Text,
  end: Text,
  published: Published,
  records: List<Record>,
}

// The DMARC record that the receiver found in the DNS. The fields are named after its tags.
pub data Published {
  domain: Text,
  p: Text,
  sp: Text,
  np: Text,
  pct: Text,
  testing: Text,
  adkim: Text,
  aspf: Text,
}

pub data Record {
  source_ip: Text,
  count: Text,
  header_from: Text,
  evaluated_dkim: Text,
  evaluated_spf: Text,
  reasons: List<OverrideReason>,
  dkim: List<AuthResult>,
  spf: List<AuthResult>,
}

// Why the receiver didn't apply the policy.
pub data OverrideReason { kind: Text, comment: Text }

// Only a DKIM signature has a selector, and only an SPF result has a scope.
pub data AuthResult { domain: Text, selector: Text = "", scope: Text = "", outcome: Text }

pub port Xml {
  parse(document: [u8]) readonly -> Feedback fails glue.LibraryError
}
