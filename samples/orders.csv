order,line,date,salon,sku,quantity,price
1001,1,2026-07-01,S2,COLOR-60,12,6.50
1001,2,2026-07-01,S2,SHAMPOO-1L,6,14.00
1002,1,2026-07-06,S1,COLOR-60,36,6.50
1002,2,2026-07-06,S1,SHAMPOO-1L,4,14.00
1003,1,2026-07-10,S3,BLEACH-500,4,19.00
1004,1,2026-07-14,S4,COLOR-BOX,1,66.00
1005,1,2026-07-29,S2,COLOR-60,12,6.50
1006,1,2026-08-03,S1,COLOR-60,36,6.50
1007,1,2026-08-04,S4,COLOR-BOX,1,66.00
1008,1,2026-08-07,S3,BLEACH-500,4,19.00
1009,1,2026-08-12,S2,SHAMPOO-1L,6,14.00
1010,1,2026-08-25,S4,COLOR-BOX,1,66.00
1011,1,2026-08-26,S2,COLOR-60,12,6.50
1012,1,2026-08-31,S1,COLOR-60,36,6.50
1012,2,2026-08-31,S1,SHAMPOO-1L,4,14.00
1013,1,2026-09-04,S3,BLEACH-500,4,19.00
1014,1,2026-09-15,S4,COLOR-BOX,1,66.00
1015,1,2026-09-23,S2,COLOR-BOX,6,66.00
1015,2,2026-09-23,S2,SHAMPOO-1L,6,14.00
1016,1,2026-09-28,S1,COLOR-60,36,6.50
1017,1,2026-10-02,S3,BLEACH-500,4,19.00
1018,1,2026-10-06,S4,COLOR-BOX,8,66.00
1019,1,2026-10-13,S4,COLOR-BOX,-7,66.00
1020,1,2026-10-26,S1,SHAMPOO-1L,4,14.00
1021,1,2026-10-30,S3,NOVA-1000,2,36.00
1022,1,2026-11-27,S3,NOVA-1000,2,36.00
1023,1,2026-12-21,S1,SHAMPOO-1L,4,14.00
1024,1,2026-12-25,S3,NOVA-1000,2,36.00
1025,1,2026-12-30,S3,FREIGHT,1,9.00
