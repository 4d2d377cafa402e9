{ "ann": "ann-secret", "bob": "bob-secret", "cy": "cy-secret" }
