// Divides whole steps as evenly as possible. The steps that are left over go to the first parts.

pub spec fn exact_share(total: Int, parts: Int, index: Int) -> Int {
  if parts < 1 { 0 } else if index < total % parts { total / parts + 1 } else { total / parts }
}

// The first `count` shares add up to this, so all of them add up to the total.
pub proof fn shares_add_up(total: Int, parts: Int, count: Int) {
  require total >= 0 and parts >= 1 and count >= 0
  claim range_list(0, count).sum(index => exact_share(total, parts, index))
    == count * (total / parts) + min(count, total % parts)

  if count > 0 { shares_add_up(total, parts, count - 1) }
}

pub fn share(total: Size, parts: Size, index: Size) -> Size {
  require index < parts
  claim result == exact_share(total, parts, index)
  claim total / parts <= result <= total.ceil_div(parts)

  total / parts + if index < total % parts { 1 } else { 0 }
}

pub fn split(total: Size, parts: Size) -> List<Size> {
  require parts >= 1
  claim result.size == parts and result.sum() == total
  claim every part in result { total / parts <= part <= total.ceil_div(parts) }

  var shares = List<Size>()
  for index in 0..parts {
    invariant shares.sum() == index * (total / parts) + min(index, total % parts)

    shares.push(share(total, parts, index))
  }

  shares
}

expect split(11, 3) == [4, 4, 3]
expect split(9, 3) == [3, 3, 3]
expect split(1, 2) == [1, 0]
