// A label, and the 64 parity sums that spell it. From the lowest bit up, they are:
//
//   16 bits  the page number
//   16 bits  the revision
//   32 bits  the CRC-32 of those four bytes, which tells a label from a page's chance sums
must not panic

import crc

pub data Label { page: u16, revision: u16 }

pub Label is Shown {
  fn text(self) -> Text { "page {@page}, revision {@revision}" }
}

pub fn Label.sums(self) -> u64 {
  claim u16.wrap(result) == @page and u16.wrap(result >> 16) == @revision

  fields = u32(@page) | (u32(@revision) << 16)
  u64(fields) | (u64(crc.crc32(0, fields.le_bytes())) << 32)
}

// Returns none if the sums spell no label.
pub fn Label.from_sums(sums: u64) -> Label? {
  claim every label: Label { (result == label) == (label.sums() == sums) }

  label = Label { page: u16.wrap(sums), revision: u16.wrap(sums >> 16) }
  if label.sums() == sums { label } else { none }
}
