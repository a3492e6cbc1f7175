{"id": "A1", "applicant": "ann", "permit": "parking", "consents": ["business", "property", "residence"]}
{"id": "A2", "applicant": "bo", "permit": "parking", "consents": ["business", "property", "residence"]}
{"id": "A3", "applicant": "cai", "permit": "parking", "consents": ["property"]}
{"id": "A4", "applicant": "ann", "permit": "market_stall", "consents": ["business", "property", "residence"]}
{"id": "A5", "applicant": "bo", "permit": "market_stall", "consents": ["business", "property", "residence"]}
{"id": "A6", "applicant": "dee", "permit": "market_stall", "consents": ["business", "property", "residence"]}
