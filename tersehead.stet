// Compresses the repetitive headers of packets on a link that loses some of them.

pub module

import ./link

pub type Link = link.Link
pub type Check = link.Check
pub type BadLink = link.BadLink
