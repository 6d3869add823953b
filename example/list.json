{
  "domain": "example.com",
  "allowed_failure_percent": 1,
  "min_days": 3,
  "services": [
    {"name": "Office mail", "ranges": ["192.0.2.0/24", "2001:db8:1::/48"]},
    {"name": "Newsletter", "ranges": ["198.51.100.20"]}
  ]
}
