Core: fetch width 4, issue width 4, queue 32, miss penalty 200
Policy: turns. Reserved entries: 0 urgent, 0 background

While both ran                         urgent       background
  slowdown                              1.18x            1.10x
  cycles                           60,000,000       60,000,000
  cycles for that work alone       50,915,567       54,364,417
  instructions issued             121,786,108       41,010,286
  average queue entries                  12.5              4.6
  had no room in the queue               0.0%             0.0%
  lost fetch to the other               15.6%            11.1%

The whole job
  slowdown                                  -                -
  cycles together             over 60,000,000  over 60,000,000
  cycles alone                over 60,000,000  over 60,000,000
  answer together                  unfinished       unfinished
  answer alone                     unfinished       unfinished
Core: fetch width 4, issue width 4, queue 32, miss penalty 200
Slowdown while both ran, by the queue entries reserved for the urgent job
(#### is a doubling)

policy          reserved          cycles  urgent       background

turns                  0  over 1,000,000   1.65x  ###       1.10x  #
turns                  4  over 1,000,000   1.53x  ##        1.15x  #
turns                  8  over 1,000,000   1.41x  ##        1.23x  #
turns                 16  over 1,000,000   1.30x  #         1.57x  ###
turns                 24  over 1,000,000   1.18x  #         2.69x  ######
turns                 28  over 1,000,000   1.10x  #         4.70x  #########

fewest-waiting         0  over 1,000,000   1.16x  #         1.44x  ##
fewest-waiting         4  over 1,000,000   1.16x  #         1.44x  ##
fewest-waiting         8  over 1,000,000   1.16x  #         1.47x  ##
fewest-waiting        16  over 1,000,000   1.17x  #         1.62x  ###
fewest-waiting        24  over 1,000,000   1.17x  #         2.69x  ######
fewest-waiting        28  over 1,000,000   1.13x  #         4.62x  #########

priority               0  over 1,000,000   1.04x            1.72x  ###
priority               4  over 1,000,000   1.04x            1.73x  ###
priority               8  over 1,000,000   1.03x            1.80x  ###
priority              16  over 1,000,000   1.01x            2.15x  ####
priority              24  over 1,000,000   1.00x            3.23x  #######
priority              28  over 1,000,000   1.00x            5.49x  ##########

Rows marked "over" were cut off by --cycles.
Core: fetch width 16, issue width 16, queue 256, miss penalty 1000
Policy: fewest-waiting. Reserved entries: 0 urgent, 0 background

While both ran                   urgent  background
  slowdown                        1.72x       1.03x
  cycles                      1,643,075   1,643,075
  cycles for that work alone    955,787   1,590,798
  instructions issued         2,387,985     712,743
  average queue entries             6.8       248.8
  had no room in the queue        15.5%       16.1%
  lost fetch to the other          0.0%       70.1%

The whole job
  slowdown                        1.57x       1.03x
  cycles together             1,888,837   1,643,075
  cycles alone                1,201,549   1,590,798
  answer together             856124825  1803599872
  answer alone                856124825  1803599872
Core: fetch width 16, issue width 16, queue 256, miss penalty 1000
Slowdown while both ran, by the queue entries reserved for the urgent job
(#### is a doubling)

policy          reserved     cycles  urgent                background

turns                  0  1,594,765   7.58x  ############       1.00x
turns                 32  1,234,588   1.03x                     1.13x  #
turns                 64  1,228,572   1.02x                     1.31x  ##
turns                128  1,221,684   1.02x                     1.88x  ####
turns                192  1,213,630   1.01x                     3.33x  #######
turns                224  1,208,683   1.01x                     5.43x  ##########

fewest-waiting         0  1,643,075   1.72x  ###                1.03x
fewest-waiting        32  1,203,246   1.00x                     1.14x  #
fewest-waiting        64  1,203,246   1.00x                     1.31x  ##
fewest-waiting       128  1,202,960   1.00x                     1.88x  ####
fewest-waiting       192  1,202,144   1.00x                     3.32x  #######
fewest-waiting       224  1,203,011   1.00x                     5.43x  ##########

priority               0  1,642,954   1.73x  ###                1.03x
priority              32  1,202,254   1.00x                     1.14x  #
priority              64  1,202,254   1.00x                     1.31x  ##
priority             128  1,202,201   1.00x                     1.88x  ####
priority             192  1,201,958   1.00x                     3.33x  #######
priority             224  1,201,793   1.00x                     5.42x  ##########
Core: fetch width 16, issue width 16, queue 256, miss penalty 1000
Policy: fewest-waiting. Reserved entries: 0 urgent, 0 background

While both ran                   urgent  background
  slowdown                        1.01x       1.33x
  cycles                        664,486     664,486
  cycles for that work alone    658,585     500,009
  instructions issued         1,644,820   8,000,003
  average queue entries            18.8        36.0
  had no room in the queue         0.0%        0.0%
  lost fetch to the other         31.0%       24.8%

The whole job
  slowdown                        1.00x       1.33x
  cycles together             1,207,450     664,486
  cycles alone                1,201,549     500,009
  answer together             856124825  3733278784
  answer alone                856124825  3733278784
Core: fetch width 16, issue width 16, queue 256, miss penalty 1000
Slowdown while both ran, by the queue entries reserved for the urgent job
(#### is a doubling)

policy          reserved   cycles  urgent     background

turns                  0  645,957   1.11x  #       1.29x  #
turns                 32  646,002   1.11x  #       1.29x  #
turns                 64  646,218   1.11x  #       1.29x  #
turns                128  649,456   1.10x  #       1.30x  ##
turns                192  683,515   1.08x          1.37x  ##
turns                224  850,605   1.08x          1.70x  ###

fewest-waiting         0  664,486   1.01x          1.33x  ##
fewest-waiting        32  664,486   1.01x          1.33x  ##
fewest-waiting        64  664,486   1.01x          1.33x  ##
fewest-waiting       128  664,486   1.01x          1.33x  ##
fewest-waiting       192  665,444   1.01x          1.33x  ##
fewest-waiting       224  861,090   1.04x          1.72x  ###

priority               0  652,638   1.08x          1.31x  ##
priority              32  653,447   1.08x          1.31x  ##
priority              64  655,385   1.07x          1.31x  ##
priority             128  667,179   1.05x          1.33x  ##
priority             192  727,247   1.00x          1.45x  ##
priority             224  961,563   1.00x          1.92x  ####
