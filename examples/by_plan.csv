Unit,Floor,Plan,Features,Price
101,1,1B,,480000
102,1,1B,sea view,505000
103,1,2B,,710000
104,1,2B,sea view,735000
105,1,3B,,965000
106,1,3B,sea view,1028000
201,2,1B,,480000
202,2,1B,sea view,505000
203,2,2B,,710000
204,2,2B,sea view,735000
205,2,3B,,965000
206,2,3B,sea view,1028000
301,3,1B,,480000
302,3,1B,sea view,505000
303,3,2B,,710000
304,3,2B,sea view,735000
305,3,3B,,985000
306,3,3B,sea view,1048000
401,4,1B,,492000
402,4,1B,sea view,517000
403,4,2B,,722000
404,4,2B,sea view,747000
405,4,3B,,985000
406,4,3B,sea view,1048000
501,5,1B,,492000
502,5,1B,sea view,517000
503,5,2B,,722000
504,5,2B,sea view,747000
505,5,3B,,1010000
506,5,3B,sea view,1073000
601,6,1B,,492000
602,6,1B,sea view,517000
603,6,2B,,722000
604,6,2B,sea view,747000
605,6,3B,,1010000
606,6,3B,sea view,1073000
