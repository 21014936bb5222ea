340
348
371
1213
1217
1255
4249
4265
4634
4664
4698
4733
4763
4788
4797
4811
7352
7376
7376
7598
7600
7619
9789
10949
10976
12630
12658
12666
12818
13155
13182
13201
13227
13259
13283
13319
13341
14475
14489
14510
16937
16947
16967
19940
19946
19959
20384
21211
21241
21246
21268
21272
21298
21307
21308
22023
22030
23194
24803
27498
27867
27896
28893
29350
30822
31401
32017
32041
32079
32250
32267
32294
35754
35770
36255
38197
38217
38218
39438
39446
39449
39470
39499
39521
39543
39581
41273
41389
41390
41413
41429
41458
41477
41514
41552
41817
43612
43628
43647
43810
45285
46171
46188
46203
46223
46234
46261
46267
46273
46797
47533
48052
48065
48101
48129
48146
48160
48167
48169
52153
52443
54522
54527
54566
54588
54625
54633
54659
54677
56685
57246
57264
58341
58580
62197
62229
62256
66040
66054
66056
66085
66118
66136
66170
66191
68677
68695
68702
68775
68807
68819
68846
68882
68885
68885
68915
69158
70533
70567
70593
74093
74100
74121
74493
74523
74526
74860
77627
77980
80157
81427
81430
81804
81837
81870
81963
84395
84564
89190
89195
89227
89259
89290
89310
89320
89340
89885
89909
89946
89965
89988
90004
90016
90037
90230
90230
90254
91305
92101
92135
92159
92161
92200
92227
92230
92253
94069
97847
97876
98229
98246
98283
100319
100521
101127
101143
101150
102646
102679
102703
102709
102729
102765
102799
102805
104419
104428
106304
106458
106729
109053
111376
111406
111424
111461
111480
111485
111487
111523
112497
113514
113628
113913
121937
121952
121981
122020
122045
122061
122084
122122
125639
125665
125670
126562
126572
128066
128099
128129
129426
129562
129592
129625
129653
129690
129701
129709
129726
129937
129957
129971
133839
134996
135033
135050
135522
137590
138656
139500
145445
145483
146286
146321
146322
146352
146356
146381
146383
146412
149197
149201
149214
149230
149245
149257
149273
149281
150508
150510
150526
150536
150538
150558
150569
150596
152233
152362
152916
152937
152937
153448
153472
153605
153642
153673
153698
153706
153740
153760
153767
153884
153891
156647
157591
157614
157637
157665
157683
157699
157705
157726
158723
159643
161080
161091
161100
161691
161720
161727
161733
161768
161777
161798
161836
162874
162885
162914
162944
162963
162974
162978
162984
164751
164787
164812
164966
165059
165876
167378
167400
167421
168190
169074
169478
170524
170531
170542
170554
170590
170616
170641
170649
171857
171869
172841
172852
172864
173457
175767
175793
176292
176311
176342
177826
177895
178038
178052
178083
178094
178127
178156
178168
178180
178511
178539
178546
178999
179008
179016
179045
179050
179089
179092
179093
180321
180325
180356
180414
180932
181045
181047
181052
188755
191230
191244
191750
191878
192509
192513
194934
195420
195449
196196
196198
196786
197757
197782
197796
199835
200052
200086
200315
201423
201433
201434
201588
202459
203106
203174
203177
203192
203217
203219
203244
203275
203276
203636
203666
203904
203911
203933
205069
205087
205104
205133
205152
205183
205198
205233
205289
205788
210169
210208
210208
210253
210488
210588
210620
210641
210653
210683
210704
210734
210756
211361
211386
211391
211664
211671
212321
213780
213791
216073
216095
216106
218152
218166
220084
220106
222273
222311
222335
222421
224586
225075
225078
225117
225868
225889
225912
225912
225916
225928
225953
225959
227032
227166
227179
227194
227197
227206
227215
227252
227252
227586
229978
230004
230036
230555
230567
230596
231825
232972
236569
236719
236733
236917
236939
238120
238127
240401
240429
240453
240622
241096
241100
241121
241143
241155
241186
241190
241225
241936
241940
241978
242011
242024
242039
242061
242064
242422
242427
242751
244384
244423
244452
244486
244512
244535
244547
244586
245440
245470
248669
248926
250529
251478
251508
251510
251522
251535
251552
251583
251610
252141
252153
252171
252180
252186
252214
252233
252259
252388
254218
254236
254260
254283
254293
254320
254339
254368
255332
255346
255369
255807
255830
257910
261252
261252
261252
262500
262561
262847
262869
267736
268023
268748
269908
270403
271112
271190
271192
274248
274263
274271
275186
275401
275470
275473
276290
276328
276360
276386
276409
276442
276452
276470
276577
276746
277533
277977
277986
278022
278231
279088
282465
282482
282483
283572
283579
283610
284029
284046
284052
284079
284083
284106
284108
284140
286997
287025
287037
287056
287078
287089
287113
287138
287222
290823
291486
291665
296592
296950
298453
299707
304305
304309
304336
304353
304383
304412
304429
304447
305506
306355
306567
306578
306607
306632
306632
306641
306666
306669
308462
308744
308816
309152
309797
309952
310399
310421
310560
314063
314446
318246
318252
319073
319095
319128
319156
319192
319218
319247
319281
319771
320567
320579
321055
321066
321085
321095
321115
321132
321144
321152
322312
323530
324602
326584
326607
326640
326779
326816
326844
327062
327075
327095
328007
329145
329183
329205
329226
329244
329263
329280
329291
330450
332103
332835
333037
335014
335993
336032
336125
336160
338078
340503
340516
341091
342089
343764
343799
343837
344449
344472
345576
345907
347104
347403
347421
347471
347491
347525
349225
349238
349266
349287
349324
349331
349363
349387
350208
351232
352385
352448
352482
352913
352926
354221
354240
354267
354413
354418
354422
354450
354470
354474
354474
354494
357572
357578
357599
357625
357662
357676
357696
357708
361697
361764
361797
361812
364056
366220
366245
366263
371312
371345
371359
371371
371407
371426
371447
371484
372583
373535
376008
376041
376054
376082
376085
376112
376131
376143
378738
380912
380919
381584
381862
382746
382749
383406
383420
383851
383935
384233
384499
385339
387434
387803
387836
387861
387899
387933
387960
387998
388009
388759
390696
390727
391810
394705
394736
394750
394774
394806
394837
394859
394884
395748
397333
398437
399398
400669
401285
401856
401868
401907
401912
401947
401984
402003
402040
403033
403051
403739
403761
403788
404396
404849
407131
407138
407158
407193
407203
407223
407254
407265
407926
408958
410573
410603
410615
411505
411645
411652
411676
412617
412634
413455
413475
413489
413505
413512
413525
413532
413562
414297
418426
419501
419513
419527
424828
427764
429508
430046
432270
432335
432352
432563
432590
433665
433692
433719
434173
437101
437143
437143
439113
440777
441172
441207
441243
441265
441277
441284
441294
441307
442140
442158
442167
442174
442208
442229
442267
442277
442477
442482
442490
442505
443158
443193
443963
444054
444080
444090
444090
444092
444113
444146
444166
444323
444362
444390
444410
445152
445682
446365
446865
446872
446906
447294
447947
447968
447982
448751
448767
448805
450187
450200
450233
450270
450297
450316
450320
450331
451226
454510
454549
454558
455503
455767
464945
465815
465830
465882
467127
469701
470232
472373
472392
