import ./alignment { Failure }

fn explain(mechanism: Mechanism, failure: Failure) -> Text {
  diagnosis(mechanism, :failed(failure), "a.test", none)
}

test explain {
  :dkim, :inexact(Passes { domain: "b.a.test" }) => "passes only for b.a.test, and your policy is strict. Sign as the From domain itself, or set adkim=r."
  :spf, :inexact(Passes { domain: "b.a.test" })  => "passes only for b.a.test, and your policy is strict. Use the From domain itself for bounces, or set aspf=r."
  :spf, :foreign_from("b.test")                  => "is for mail from b.test. Check the From address, which isn't in a.test."
}
