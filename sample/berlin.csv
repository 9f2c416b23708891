from,offset
2022-10-30T01:00Z,+01:00
2023-03-26T01:00Z,+02:00
2023-10-29T01:00Z,+01:00
2024-03-31T01:00Z,+02:00
2024-10-27T01:00Z,+01:00
2025-03-30T01:00Z,+02:00
2025-10-26T01:00Z,+01:00
