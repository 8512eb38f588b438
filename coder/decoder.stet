// What the transmitter does with a report.

import ./layout { Layout }
import ./matrices { Complex, expand }
import ./report { BadReport, read_header, unpack }

pub fn decode(layout: Layout, report: [u8]) -> List<Complex> fails BadReport {
  setting = read_header(layout, report)
  expand(layout, setting, unpack(layout, setting, report))
}
