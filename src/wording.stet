// Puts a finding into words, with what to do about it.
import ./alignment { Finding, Passes }
import ./layout { counted }

pub fn describe(finding: Finding) -> Text {
  :failed(failure) = finding else return "passes"
  match failure {
    :foreign_from(domain) => "is for mail from {domain}"
    :uncredited => "passes, but the receiver didn't count it"
    :inexact(passes) => "passes only for {domains(passes)}, and your policy is strict"
    :broken(domain) => "fails for {domain}"
    :unrelated(passes) => "passes only for {domains(passes)}"
    :absent => "has no pass"
  }
}

fn domains(passes: Passes) -> Text {
  if passes.others == 0 { return passes.domain }
  "{passes.domain} and {counted(passes.others, "other domain", "other domains")}"
}

pub type Mechanism = dkim | spf

pub fn diagnosis(mechanism: Mechanism, finding: Finding, domain: Str, strict_from: Text?) -> Text {
  "{describe(finding)}. {remedy(mechanism, finding, domain, strict_from)}"
}

fn remedy(mechanism: Mechanism, finding: Finding, domain: Str, strict_from: Text?) -> Text {
  :failed(failure) = finding else return "Nothing needs to change."
  place = if strict_from is some(from) { "at {from} itself" } else { "in {domain}" }
  match (mechanism, failure) {
    (_, :foreign_from(_)) => "Check the From address, which isn't in {domain}."
    (_, :uncredited) => "Check that it's for the same domain as the From address."
    (:dkim, :inexact(_)) => "Sign as the From domain itself, or set adkim=r."
    (:dkim, :broken(_)) => "Check the key in your DNS, and that nothing edits signed mail."
    (:dkim, :unrelated(_) | :absent) => "Have the service sign as {strict_from else domain}."
    (:spf, :inexact(_)) => "Use the From domain itself for bounces, or set aspf=r."
    (:spf, :broken(_)) => "Check that its SPF record is valid and lists the service."
    (:spf, :unrelated(_) | :absent) => "Give the service a bounce address {place}."
  }
}
