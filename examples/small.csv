Unit,Floor,Plan,Features,Status,Price
101,1,1B,,sold,465000
102,1,1B,sea view,available,505000
103,1,2B,,available,710000
201,2,1B,,available,480000
202,2,1B,sea view,available,505000
203,2,2B,,available,710000
301,3,1B,,available,492000
302,3,1B,sea view,available,571000
303,3,2B,,available,722000
401,4,1B,,available,492000
402,4,1B,sea view,available,517000
403,4,2B,,available,760000
