; Bulk work that fills the issue slots: transforms and quantizes 500,000 blocks of four samples. Its
; instructions seldom wait for each other, so it uses all the fetch and issue that it can get.
        set   r1, 500000          ; blocks left
block:  add   r2, r2, 3           ; the next four samples
        add   r3, r3, 5
        add   r4, r4, 7
        add   r5, r5, 11
        add   r6, r2, r5          ; their sums and differences
        add   r7, r3, r4
        sub   r8, r5, r2
        sub   r9, r4, r3
        shr   r6, r6, 2           ; quantized
        shr   r7, r7, 2
        xor   r6, r6, r8
        xor   r7, r7, r9
        add   r14, r14, r6
        add   r15, r15, r7
        sub   r1, r1, 1
        bne   r1, r0, block
        xor   r15, r15, r14
        halt  r15
