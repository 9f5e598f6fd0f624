// Divides whole steps as evenly as possible. The steps that are left over go to the first parts.

pub fn share(total: Size, parts: Size, index: Size) -> Size {
  require index < parts
  claim total / parts <= result <= total.ceil_div(parts)

  total / parts + if index < total % parts { 1 } else { 0 }
}

pub fn split(total: Size, parts: Size) -> List<Size> {
  require parts >= 1
  claim result.size == parts and result.sum() == total
  claim every part in result { total / parts <= part <= total.ceil_div(parts) }

  var shares = List<Size>()
  for index in 0..parts {
    invariant shares.sum() == index * (total / parts) + min(index, total % parts)

    shares.push(share(total, parts, index))
  }

  shares
}

expect split(11, 3) == [4, 4, 3]
expect split(9, 3) == [3, 3, 3]
expect split(1, 2) == [1, 0]
