{
  "title": "Example Trust grants",
  "grants": [
    {
      "id": "360G-EX-001",
      "title": "New roof",
      "description": "Repairs to the village hall, \"before winter\"",
      "amountAwarded": 12500.50,
      "currency": "GBP",
      "awardDate": "2026-03-01",
      "fundingOrganization": [{"id": "GB-CHC-000001", "name": "Example Trust"}],
      "recipientOrganization": [
        {
          "id": "GB-COH-00123456",
          "name": "Ashby Village Hall",
          "companyNumber": "00123456",
          "location": [{"name": "Ashby", "latitude": 52.7460}]
        }
      ]
    },
    {
      "id": "360G-EX-002",
      "title": "Youth choir",
      "description": "A year of rehearsals",
      "amountAwarded": 3000,
      "currency": "GBP",
      "awardDate": "2026-04-15",
      "fundingOrganization": [{"id": "GB-CHC-000001", "name": "Example Trust"}],
      "recipientOrganization": [{"id": "GB-CHC-000777", "name": "Sing North"}],
      "ourReview": {"isDue": true, "themes": ["music", "young people"]}
    }
  ]
}
