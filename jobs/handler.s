; Urgent work for `serve`: handles one request in each run. It hashes a viewer's id, and counts a
; view in that viewer's session. One in four also signs a link. Registers and memory carry over from
; run to run, so the answer is a checksum of the replies so far.
        mul   r2, r2, 1664525     ; viewer id
        add   r2, r2, 1013904223
        shr   r3, r2, 16
        xor   r3, r3, r2
        and   r4, r3, 15          ; session
        load  r5, r4, 0
        add   r5, r5, 1
        store r5, r4, 0
        shr   r6, r2, 30
        beq   r6, r0, sign
reply:  xor   r7, r3, r5
        add   r15, r15, r7
        halt  r15

sign:   shl   r8, r3, 7
        xor   r3, r3, r8
        mul   r3, r3, 0x9E3779B1
        jump  reply
