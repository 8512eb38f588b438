// What both ends of a link agree on before any report is sent, and which frequencies share a
// matrix.

import ./setting { Grouping }

part proofs/layout

pub const max_antennas = 8

pub type Antennas = Int where 2 <= it <= max_antennas
pub type Streams = Int where 1 <= it <= max_antennas

// The size of a matrix, which has a row for each antenna and a column for each stream.
pub data Shape { antennas: Antennas, streams: Streams } where streams <= antennas

pub fn Shape.entry_count(self) -> Size { @antennas * @streams }

// The rotations that describe one matrix. The first stream needs one for each antenna but the
// first, and each later stream needs one fewer, since it's perpendicular to those before it.
pub fn Shape.rotation_count(self) -> Size { @streams * (2 * @antennas - @streams - 1) / 2 }

// A subcarrier's number. Neighbors differ by 1.
pub type Frequency = i16

// There can be no more active frequencies than there are numbers for them.
internal const max_frequencies = 1 << 16

pub type Frequencies = List<Frequency> where 1 <= it.size <= max_frequencies

pub type BadLayout = antennas(Int) | streams(Int) | no_frequencies | out_of_order(Frequency)

BadLayout is Shown {
  fn text(self) -> Text {
    match self {
      :antennas(count) => "there must be 2 to {max_antennas} antennas, not {count}"
      :streams(count) => "there must be from 1 stream to one for each antenna, not {count}"
      :no_frequencies => "no frequency is active"
      :out_of_order(frequency) => "frequency {frequency} isn't above the one before it"
    }
  }
}

pub type Layout {
  pub readonly shape: Shape,
  pub readonly frequencies: Frequencies,
  // The groups for each Grouping. They're found once, since every report needs them.
  groupings: List<List<Group>>,
}
  claim is_rising(@frequencies)
  claim @groupings.size == Grouping.all.size
  claim every grouping: Grouping {
    is_division(@groupings[Int(grouping)], @frequencies, grouping)
  }

spec fn is_rising(frequencies: [Frequency]) -> Bool {
  every i in 1..frequencies.size { frequencies[i - 1] < frequencies[i] }
}

spec fn is_division(groups: [Group], frequencies: [Frequency], grouping: Grouping) -> Bool {
  1 <= groups.size <= frequencies.size
    and every group in groups { group.end <= frequencies.size }
    // No frequency is left out, or is in two groups.
    and every position in 0..frequencies.size {
      groups.count(group => group.start <= position < group.end) == 1
    }
    // No frequency has to share with a distant one.
    and every group in groups {
      every position in group.start..group.end {
        0 <= frequencies[position] - frequencies[group.start] < grouping.width
      }
    }
    // The groups are in order, and each takes all the frequencies that it may.
    and groups[0].start == 0
    and groups[groups.size - 1].end == frequencies.size
    and every i in 1..groups.size {
      groups[i].start == groups[i - 1].end
        and frequencies[groups[i].start] - frequencies[groups[i - 1].start] >= grouping.width
    }
    and every group in groups { group.end - group.start <= grouping.width }
}

// `frequencies` lists the active ones, in rising order.
pub fn Layout.new(antennas: Int, streams: Int, frequencies: [Frequency]) -> Layout fails BadLayout {
  claim succeeds
    == (1 <= streams <= antennas
      and 2 <= antennas <= 8
      and frequencies.size > 0
      and is_rising(frequencies))
  claim if succeeds {
    result.shape.antennas == antennas
      and result.shape.streams == streams
      and result.frequencies == frequencies
  }

  if not (2 <= antennas <= max_antennas) { fail :antennas(antennas) }
  if not (1 <= streams <= antennas) { fail :streams(streams) }
  if frequencies.is_empty() { fail :no_frequencies }
  for i in 1..frequencies.size {
    invariant frequencies[i - 1] >= frequencies[0] + i - 1

    if frequencies[i] <= frequencies[i - 1] { fail :out_of_order(frequencies[i]) }
  }

  groupings = Grouping.all.map(grouping => divide(frequencies, grouping))
  Layout { shape: Shape { antennas, streams }, frequencies, groupings }
}

// The entries in the matrices of all the active frequencies.
pub fn Layout.entry_count(self) -> Size { @frequencies.size * @shape.entry_count() }

// Frequencies that share a matrix, as the positions `start..end` in the list of active ones.
internal data Group { start: Size, end: Size } where start < end

internal fn Group.size(self) -> Size { @end - @start }

internal fn Layout.groups(self, grouping: Grouping) -> [Group] {
  claim is_division(result, @frequencies, grouping) and @is_covered_by(result)

  @groupings[Int(grouping)]
}

// Whether the groups follow one another from the first active frequency to the last, and none has
// members that are 64 or more apart.
internal spec fn Layout.is_covered_by(self, groups: [Group]) -> Bool {
  1 <= groups.size <= @frequencies.size
    and groups[0].start == 0
    and groups[groups.size - 1].end == @frequencies.size
    and (every i in 1..groups.size { groups[i].start == groups[i - 1].end })
    and every group in groups { @has_group(group) }
}

internal spec fn Layout.has_group(self, group: Group) -> Bool {
  group.end <= @frequencies.size and group.size() <= 64 and every a in group.start..group.end {
    every b in group.start..group.end { @frequencies[b] - @frequencies[a] < 64 }
  }
}

// Each group begins at the first frequency that's left, and takes all that are near enough to it.
// So a gap in the band costs no bits, and no group reaches across a wide one.
fn divide(frequencies: [Frequency], grouping: Grouping) -> List<Group> {
  require frequencies.size > 0
  proved require is_rising(frequencies)

  claim is_division(result, frequencies, grouping)

  var groups = List<Group>(), start: Size = 0
  for next in 1..frequencies.size {
    invariant start < next and frequencies[next - 1] - frequencies[start] >= next - 1 - start
    invariant every position in 0..frequencies.size {
      groups.count(group => group.start <= position < group.end) == Int(position < start)
    }

    if Int(frequencies[next]) - frequencies[start] >= grouping.width {
      groups.push(Group { start, end: next })
      start = next
    }
  }

  groups.push(Group { start, end: frequencies.size })
  groups
}
