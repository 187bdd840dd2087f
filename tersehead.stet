// Compresses the repetitive headers of packets on a link that loses some of them.

pub module

import ./checks
import ./compressor
import ./decompressor
import ./link
import ./schedule
import ./wire

pub type Link = link.Link
pub type Check = checks.Check
pub type BadLink = link.BadLink

pub type Compressor = compressor.Compressor
pub type RefreshInterval = schedule.RefreshInterval
pub type BadInput = compressor.BadInput
pub type BadReply = compressor.BadReply

pub type Decompressor = decompressor.Decompressor
pub type Restored = decompressor.Restored
pub type Refused = wire.Refused
pub type CannotReply = decompressor.CannotReply
