test "an access is kept just if its writer is near enough" {
  (least, shift) = (each(0, 1, 127, 128, 129, 200, 253, 254), each(0, 8, 16))
  for nearness in 0..256 {
    kept = if nearness >= least { nearness } else { 0 }
    expect without_far_writers(pack(0xFF, u32(nearness << shift)), u8(least))
      == pack(0xFF, u32(kept << shift))
  }
}
