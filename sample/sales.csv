time,amount
2024-02-27,500
2024-02-28,600.5
2024-02-29,650
2024-03-01,900
2024-03-02,20
2024-03-04T09:00,300
2024-03-04T15:00,400
2024-03-05,300
