{
  "site": "http://127.0.0.1:8642",
  "lockout_count": 3,
  "settle": "30s",
  "users": [
    { "name": "ann", "tags": ["online"] },
    { "name": "bob", "tags": ["online"] },
    { "name": "cy", "tags": ["online", "mobile"] }
  ],
  "sign_in": {
    "before": [
      { "name": "open the sign-in page", "path": "/login", "capture": { "csrf": { "field": "csrf" } } }
    ],
    "submit": {
      "name": "send the password",
      "method": "POST",
      "path": "/login",
      "form": { "user": "{{user}}", "password": "{{password}}", "csrf": "{{csrf}}" },
      "expect": { "contains": ["Welcome, {{user}}"] },
      "spoiled_if": {
        "wrong password": { "status": 401 },
        "locked": { "contains": ["account is locked"] }
      }
    }
  },
  "sign_out": [{ "name": "sign out", "method": "POST", "path": "/logout" }],
  "journeys": [
    {
      "name": "language",
      "every": "1m",
      "timeout": "20s",
      "needs": ["online"],
      "steps": [
        {
          "name": "open preferences",
          "path": "/preferences",
          "capture": { "language": { "field": "language" }, "csrf": { "field": "csrf" } },
          "spoiled_if": { "already in Welsh": { "fields": { "language": "cy" } } }
        },
        {
          "name": "choose Welsh",
          "method": "POST",
          "path": "/preferences",
          "form": { "language": "cy", "csrf": "{{csrf}}" },
          "expect": { "fields": { "language": "cy" } }
        }
      ],
      "cleanup": {
        "remember": ["language"],
        "undo": [
          { "name": "reopen preferences", "path": "/preferences", "capture": { "csrf": { "field": "csrf" } } },
          {
            "name": "put the language back",
            "method": "POST",
            "path": "/preferences",
            "form": { "language": "{{language}}", "csrf": "{{csrf}}" }
          }
        ],
        "confirm": [
          { "name": "read the language", "path": "/preferences", "expect": { "fields": { "language": "{{language}}" } } }
        ]
      }
    },
    {
      "name": "balance",
      "every": "5m",
      "needs": ["mobile"],
      "steps": [
        { "name": "list accounts", "path": "/api/accounts", "capture": { "id": { "json": "accounts.0.id" } } },
        { "name": "read an account", "path": "/api/accounts/{{id}}", "expect": { "json": { "owner": "{{user}}" } } }
      ]
    }
  ]
}
