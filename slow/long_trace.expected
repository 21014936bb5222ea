Core: fetch width 4, issue width 4, queue 32, miss penalty 200
Slowdown while both ran, by the queue entries reserved for the urgent job
(#### is a doubling)

policy          reserved            cycles  urgent        background

turns                  0  over 400,000,000   1.41x  ##         1.41x  ##
turns                  4  over 400,000,000   1.41x  ##         1.41x  ##
turns                  8  over 400,000,000   1.41x  ##         1.41x  ##
turns                 16  over 400,000,000   1.44x  ##         1.48x  ##
turns                 24  over 400,000,000   1.45x  ##         1.68x  ###
turns                 28  over 400,000,000   1.46x  ##         2.48x  #####

fewest-waiting         0  over 400,000,000   1.52x  ##         1.52x  ##
fewest-waiting         4  over 400,000,000   1.52x  ##         1.52x  ##
fewest-waiting         8  over 400,000,000   1.52x  ##         1.52x  ##
fewest-waiting        16  over 400,000,000   1.45x  ##         1.46x  ##
fewest-waiting        24  over 400,000,000   1.55x  ###        1.58x  ###
fewest-waiting        28  over 400,000,000   2.06x  ####       2.26x  #####

priority               0  over 400,000,000   1.04x             2.41x  #####
priority               4  over 400,000,000   1.04x             2.41x  #####
priority               8  over 400,000,000   1.04x             2.42x  #####
priority              16  over 400,000,000   1.02x             2.68x  ######
priority              24  over 400,000,000   1.00x             3.95x  ########
priority              28  over 400,000,000   1.00x             5.30x  ##########

Rows marked "over" were cut off by --cycles.
