; Bulk work that clogs the queue: fills a log with records, one to a cache line, and checksums it
; 12 times. Every load misses the cache, and the instructions that need its value pile up behind it.
        set   r2, 65536           ; the log's end
fill:   store r3, r3, 0           ; r3 ends each run at 0, so `serve` can run this again
        add   r3, r3, 8
        blt   r3, r2, fill

        set   r3, 12              ; passes left
pass:   set   r1, 0
record: load  r4, r1, 0
        shr   r5, r4, 3
        xor   r5, r5, r4
        mul   r15, r15, 31
        add   r15, r15, r5
        add   r1, r1, 8
        blt   r1, r2, record
        sub   r3, r3, 1
        bne   r3, r0, pass
        halt  r15
