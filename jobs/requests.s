; Urgent work: handles 200,000 requests. Each one hashes a viewer's id, and counts a view in that
; viewer's session. One in four also signs a link. The sessions fit in the cache, so its
; instructions don't wait long. The answer is a checksum of the replies.
        set   r1, 200000          ; requests left
        set   r2, 1               ; viewer id
next:   mul   r2, r2, 1664525
        add   r2, r2, 1013904223
        shr   r3, r2, 16
        xor   r3, r3, r2
        and   r4, r3, 255         ; session
        load  r5, r4, 0
        add   r5, r5, 1
        store r5, r4, 0
        shr   r6, r2, 30
        beq   r6, r0, sign
reply:  xor   r7, r3, r5
        add   r15, r15, r7
        sub   r1, r1, 1
        bne   r1, r0, next
        halt  r15

sign:   shl   r8, r3, 7
        xor   r3, r3, r8
        mul   r3, r3, 0x9E3779B1
        jump  reply
