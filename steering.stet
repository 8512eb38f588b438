// Turns antenna steering matrices into a short feedback report, and back.

pub module

import ./coder/layout
import ./coder/setting

pub type Frequencies = layout.Frequencies

pub type Streams = layout.Streams

pub type Antennas = layout.Antennas

pub type Shape = layout.Shape

pub type Layout = layout.Layout
pub type BadLayout = layout.BadLayout
pub type Frequency = layout.Frequency
pub type Setting = setting.Setting
pub type Precision = setting.Precision
pub type Grouping = setting.Grouping
