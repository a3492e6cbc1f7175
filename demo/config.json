{
  "registries": {
    "business": {"url": "http://127.0.0.1:8700/business", "sensitivity": 1, "max_concurrent": 4},
    "property": {"url": "http://127.0.0.1:8700/property", "sensitivity": 2, "max_concurrent": 2, "max_per_second": 5},
    "residence": {"url": "http://127.0.0.1:8700/residence", "sensitivity": 3, "max_concurrent": 2}
  },
  "facts": {
    "runs_local_business": {"registry": "business", "document": "Certificate of registration"},
    "filed_accounts": {"registry": "business", "document": "Last year's accounts"},
    "owns_local_property": {"registry": "property", "document": "Title deed"},
    "has_no_driveway": {"registry": "property", "document": "Site plan"},
    "is_resident": {"registry": "residence", "document": "Recent utility bill"}
  },
  "permits": {
    "parking": {"all_of": [
      {"fact": "has_no_driveway"},
      {"any_of": [{"fact": "is_resident"}, {"fact": "runs_local_business"}]}
    ]},
    "market_stall": {"at_least": [2, [
      {"all_of": [{"fact": "runs_local_business"}, {"fact": "filed_accounts"}]},
      {"fact": "owns_local_property"},
      {"fact": "is_resident"}
    ]]}
  }
}
