// Which bytes are only for show, and the comparison of actual bytes that leaves them out.
import ./layout { Address, Span, memory_size }

pub type Cosmetic { spans: List<Span> }

pub fn Cosmetic.new(spans: [Span]) -> Cosmetic {
  claim every at in 0..memory_size {
    result.has(Address(at)) == spans.any(span => span.first <= at <= span.last)
  }

  Cosmetic { spans }
}

pub fn Cosmetic.has(self, address: Address) -> Bool {
  @spans.any(span => span.first <= address <= span.last)
}

pub fn Cosmetic.has_all(self, span: Span) -> Bool {
  every address in Int(span.first)..Int(span.last) + 1 { @has(Address(address)) }
}

// Every byte below `end` is cosmetic, or is the same in both.
pub spec fn Cosmetic.match_below(self, a: [u8], b: [u8], end: Int) -> Bool {
  a.size == b.size
    and a.size <= memory_size
    and every at in 0..a.size { at >= end or @has(Address(at)) or a[at] == b[at] }
}

// Returns the lowest address that isn't cosmetic and holds different bytes.
pub fn Cosmetic.first_difference(self, a: [u8], b: [u8]) -> Address? {
  require a.size == b.size, a.size <= memory_size
  claim match result {
    some(at) => at < a.size and a[at] != b[at] and not @has(at) and @match_below(a, b, at)
    none => @match_below(a, b, memory_size)
  }

  // Most pages are the same, and comparing them whole is much quicker.
  for page in 0..a.size.ceil_div(256) {
    start = 256 * page
    end = min(start + 256, a.size)
    if a[start..end] == b[start..end] { continue }
    for at in start..end {
      if a[at] != b[at] and not @has(Address(at)) { return Address(at) }
    }
  }

  none
}

// Lists each byte that isn't cosmetic and differs, with both of its values.
pub fn Cosmetic.differences(self, a: [u8], b: [u8]) -> List<(Address, u8, u8)> {
  require a.size == b.size, a.size <= memory_size
  claim @lists_differences(result, a, b, a.size)

  var found = List<(Address, u8, u8)>()
  for page in 0..a.size.ceil_div(256) {
    start = 256 * page
    end = min(start + 256, a.size)
    if a[start..end] == b[start..end] { continue }
    for at in start..end {
      if a[at] != b[at] and not @has(Address(at)) { found.push((Address(at), a[at], b[at])) }
    }
  }

  found
}

// The list has just the bytes below `end` that differ and aren't cosmetic, in order.
pub spec fn Cosmetic.lists_differences(
  self,
  listed: [(Address, u8, u8)],
  a: [u8],
  b: [u8],
  end: Int,
) -> Bool {
  a.size == b.size
    and a.size <= memory_size
    and (every byte in listed {
      byte.0 < min(end, a.size)
        and not @has(byte.0)
        and byte.1 == a[byte.0]
        and byte.2 == b[byte.0]
        and byte.1 != byte.2
    })
    and (every at in 0..a.size {
      at >= end or @has(Address(at)) or a[at] == b[at] or listed.has((Address(at), a[at], b[at]))
    })
    and every i in 1..listed.size { listed[i - 1].0 < listed[i].0 }
}

test "finds the lowest difference outside the marked spans" {
  cosmetic = Cosmetic([Span { first: 0, last: 9 }, Span { first: 300, last: 300 }])
  a = List.filled(memory_size, u8(0))
  var b = copy a
  for at in [0, 9, 300] { b[at] = 1 }
  expect cosmetic.first_difference(a, b) is none

  for at in [0xffff, 301, 299, 10] {
    b[at] = 1
    expect cosmetic.first_difference(a, b) == Address(at)
  }

  expect cosmetic.differences(a, b) == [(10, 0, 1), (299, 0, 1), (301, 0, 1), (0xffff, 0, 1)]
}
