flight,departure,passengers
XA101,06:30,247
XA108,07:00,354
XA115,07:05,292
XA122,07:30,175
XA129,07:30,193
XA136,07:35,310
XA143,07:45,226
XA150,07:45,237
XA157,07:45,381
XA164,07:50,240
XA171,07:50,374
XA178,07:55,307
XA185,08:00,249
XA192,08:00,382
XA199,08:00,411
XA206,08:05,192
XA213,08:05,219
XA220,08:05,330
XA227,08:05,374
XA234,08:10,376
XA241,08:10,415
XA248,08:15,233
XA255,08:15,411
XA262,08:20,241
XA269,08:25,233
XA276,08:25,256
XA283,08:25,269
XA290,08:25,385
XA297,08:35,171
XA304,08:35,316
XA311,08:40,395
XA318,08:50,387
XA325,08:55,219
XA332,09:20,278
XA339,09:25,243
XA346,09:45,229
XA353,09:50,285
XA360,10:20,236
