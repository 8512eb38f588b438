// Why a column's parts stay small, and it's no longer than 1 once it has been scaled.

part of gram_schmidt

internal spec fn Component.is_within(self, most: Int) -> Bool {
  -most <= @re <= most and -most <= @im <= most
}

internal spec fn have_parts_within(entries: [Component], most: Int) -> Bool {
  every x in entries { x.is_within(most) }
}

internal spec fn power_of(entries: [Component]) -> Int {
  entries.sum(x => x.re * x.re + x.im * x.im)
}

proof fn part_is_within(entries: [Component], at: Size, length: Int) {
  require at < entries.size, 0 < length, power_of(entries) <= length * length

  claim entries[at].is_within(length)
}

proof fn square_grows(smaller: Int, larger: Int) {
  require smaller.abs() <= larger.abs()

  claim smaller * smaller <= larger * larger
}
