Core: fetch width 4, issue width 4, queue 32, miss penalty 200
Policy: turns. Reserved entries: 0 urgent, 0 background

While both ran                    urgent  background
  slowdown                        11.40x       1.01x
  cycles                      28,877,933  28,877,933
  cycles for that work alone   2,532,996  28,548,587
  instructions issued          6,053,410   8,626,629
  average queue entries              0.2        31.7
  had no room in the queue         57.3%       57.5%
  lost fetch to the other          20.5%       20.8%

The whole job
  slowdown                         3.10x       1.01x
  cycles together             38,889,797  28,877,933
  cycles alone                12,544,860  28,548,587
  answer together              657141458  1070161920
  answer alone                 657141458  1070161920
Core: fetch width 4, issue width 4, queue 32, miss penalty 200
Slowdown while both ran, by the queue entries reserved for the urgent job
(#### is a doubling)

policy          reserved      cycles  urgent                  background

turns                  0  28,877,933  11.40x  ##############       1.01x
turns                  4  28,318,155   2.26x  #####                1.14x  #
turns                  8  18,148,075   1.45x  ##                   1.30x  ##
turns                 16  14,342,987   1.14x  #                    1.82x  ###
turns                 24  13,248,209   1.06x                       3.03x  ######
turns                 28  12,958,483   1.03x                       4.54x  #########

fewest-waiting         0  23,691,925   1.89x  ####                 1.23x  #
fewest-waiting         4  19,677,311   1.57x  ###                  1.27x  #
fewest-waiting         8  16,048,001   1.28x  #                    1.39x  ##
fewest-waiting        16  13,805,379   1.10x  #                    1.85x  ####
fewest-waiting        24  13,335,966   1.06x                       3.02x  ######
fewest-waiting        28  13,098,589   1.04x                       4.50x  #########

priority               0  23,707,579   1.89x  ####                 1.23x  #
priority               4  19,621,480   1.56x  ###                  1.28x  #
priority               8  15,874,593   1.27x  #                    1.41x  ##
priority              16  13,358,447   1.06x                       1.93x  ####
priority              24  12,646,285   1.01x                       3.18x  #######
priority              28  12,562,523   1.00x                       4.77x  #########
Core: fetch width 4, issue width 4, queue 32, miss penalty 200
Policy: turns. Reserved entries: 0 urgent, 0 background

While both ran                    urgent  background
  slowdown                         1.56x       1.77x
  cycles                      19,596,573  19,596,573
  cycles for that work alone  12,544,860  11,095,549
  instructions issued         30,001,351  44,382,181
  average queue entries              8.8         5.2
  had no room in the queue          0.0%        0.0%
  lost fetch to the other          40.8%       43.4%

The whole job
  slowdown                         1.56x       1.43x
  cycles together             19,596,573  28,501,034
  cycles alone                12,544,860  20,000,009
  answer together              657141458  2995686272
  answer alone                 657141458  2995686272
Core: fetch width 4, issue width 4, queue 32, miss penalty 200
Slowdown while both ran, by the queue entries reserved for the urgent job
(#### is a doubling)

policy          reserved      cycles  urgent         background

turns                  0  19,596,573   1.56x  ###         1.77x  ###
turns                  4  19,596,573   1.56x  ###         1.77x  ###
turns                  8  19,596,573   1.56x  ###         1.77x  ###
turns                 16  19,596,571   1.56x  ###         1.77x  ###
turns                 24  19,440,349   1.55x  ###         1.85x  ####
turns                 28  19,323,489   1.54x  ##          2.20x  #####

fewest-waiting         0  27,693,088   2.21x  #####       1.44x  ##
fewest-waiting         4  27,693,088   2.21x  #####       1.44x  ##
fewest-waiting         8  27,693,088   2.21x  #####       1.44x  ##
fewest-waiting        16  27,693,088   2.21x  #####       1.44x  ##
fewest-waiting        24  28,724,276   2.31x  #####       1.44x  ##
fewest-waiting        28  31,008,469   2.47x  #####       1.72x  ###

priority               0  14,462,438   1.15x  #           2.60x  ######
priority               4  14,412,318   1.15x  #           2.63x  ######
priority               8  14,014,771   1.12x  #           2.80x  ######
priority              16  13,023,920   1.04x              3.35x  #######
priority              24  12,553,369   1.00x              4.76x  #########
priority              28  12,544,859   1.00x              6.27x  ###########
