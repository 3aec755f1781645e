Unit,Floor,Plan,Features,Status,Price
201,2,1B,,sold,464000
202,2,2B,,sold,691000
203,2,2B,corner; wrap balcony,available,730000
204,2,3B,,available,968000
301,3,1B,,available,485000
302,3,2B,,available,712000
303,3,2B,,available,712000
304,3,3B,,sold,946500
401,4,1B,,available,485000
402,4,2B,,available,712000
403,4,2B,corner; wrap balcony,available,730000
404,4,3B,,available,968000
501,5,1B,,available,497000
502,5,2B,,available,7240000
503,5,2B,,available,724000
504,5,3B,,available,980000
601,6,1B,,available,497000
602,6,2B,,available,724000
603,6,2B,corner; wrap balcony,available,742000
604,6,3B,,available,980000
701,7,1B,sea view,available,542000
702,7,2B,sea view,sold,745500
703,7,2B,,available,724000
704,7,3B,,available,980000
801,8,1B,sea view,available,524000
802,8,2B,sea view,available,769000
803,8,2B,corner; wrap balcony,available,742000
804,8,3B,,available,980000
901,9,1B,sea view,available,560000
902,9,2B,sea view,available,787000
903,9,2B,,available,780000
904,9,3B,,available,998000
1001,10,1B,sea view,available,560000
1002,10,2B,sea view,available,787000
1003,10,2B,corner; wrap balcony,available,760000
1004,10,3B,corner; wrap balcony,available,1016000
1101,11,1B,sea view,available,560000
1102,11,2B,sea view,available,787000
1103,11,2B,,available,742000
1104,11,3B,corner; wrap balcony,sold,990500
1201,12,1B,sea view,available,560000
1202,12,2B,sea view,available,787000
1203,12,2B,corner; wrap balcony,available,760000
1204,12,3B,corner; wrap balcony,available,1016000
PH1,14,Penthouse,sea view; roof terrace,available,2450000
