part of patches

import ../sweep { smoothed_agrees }

pub proof fn patches_agree(a: Sweep, b: Sweep, key: PatchKey) {
  require a.is_like(b)

  claim identical(least_patch(a, key), least_patch(b, key))

  passes = least_patch.given(a, key).loop(1).passes()
  patches_agree_after(a, b, key, passes)
  patches_agree_after(b, a, key, least_patch.given(b, key).loop(1).passes())
}

// After `n` widths of smoothing.
proof fn patches_agree_after(a: Sweep, b: Sweep, key: PatchKey, n: Int) {
  require a.is_like(b) and n >= 0 and least_patch.given(a, key).loop(1).reaches(n)

  claim least_patch.given(b, key).loop(1).reaches(n)
  claim n <= least_patch.given(b, key).loop(1).passes()
  claim least_patch.given(a, key).loop(1).after(n).smoothing >= 1
  claim least_patch.given(a, key).loop(1).after(n).smoothing
    == least_patch.given(b, key).loop(1).after(n).smoothing
  claim identical(
    least_patch.given(a, key).loop(1).after(n).least,
    least_patch.given(b, key).loop(1).after(n).least,
  )

  if n > 0 {
    patches_agree_after(a, b, key, n - 1)
    patches_agree_within(a, b, key, n - 1, least_patch.given(a, key).loop(2).passes(n - 1))
  }
}

// After `m` patches at the next width.
proof fn patches_agree_within(a: Sweep, b: Sweep, key: PatchKey, n: Int, m: Int) {
  require a.is_like(b) and n >= 0 and m >= 0 and least_patch.given(a, key).loop(2).reaches(n, m)
  require least_patch.given(a, key).loop(1).after(n).smoothing >= 1
  require least_patch.given(a, key).loop(1).after(n).smoothing
    == least_patch.given(b, key).loop(1).after(n).smoothing
  require identical(
    least_patch.given(a, key).loop(1).after(n).least,
    least_patch.given(b, key).loop(1).after(n).least,
  )

  claim least_patch.given(b, key).loop(2).reaches(n, m)
  claim identical(
    least_patch.given(a, key).loop(2).after(n, m).least,
    least_patch.given(b, key).loop(2).after(n, m).least,
  )

  if m > 0 {
    patches_agree_within(a, b, key, n, m - 1)
    smoothing = least_patch.given(a, key).loop(1).after(n).smoothing
    levels_agree(a, b, (m - 1) * (patch_size * smoothing / 2), smoothing)
  }
}

proof fn levels_agree(a: Sweep, b: Sweep, first: Size, smoothing: Size) {
  require a.is_like(b) and smoothing >= 1 and first <= a.size() - patch_size * smoothing

  claim identical(bar_levels(a, first, smoothing), bar_levels(b, first, smoothing))

  smoothed_agrees(a, b, smoothing)
  prove every n in 0..patch_size + 1 {
    identical(
      bar_levels.given(a, first, smoothing).after(n).brightness,
      bar_levels.given(b, first, smoothing).after(n).brightness,
    )
      and identical(
        bar_levels.given(a, first, smoothing).after(n).levels,
        bar_levels.given(b, first, smoothing).after(n).levels,
      )
  }
}
