<feedback><report_metadata><org_name>big.example</org_name><report_id>a</report_id><date_range><begin>1799107200</begin><end>1799193599</end></date_range></report_metadata><policy_published><domain>example.com</domain><p>none</p></policy_published><record><row><source_ip>203.0.113.1</source_ip><count>20</count></row></record></feedback>
