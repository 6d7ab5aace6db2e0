// Short ways to write the answers that a heap should give.
import onceheap { Address, Description, FreedBlock, LiveBlock, ReportRow }

pub fn live(start: Address, size: Int, made_at: Int) -> Description {
  :live(listed(start, size, made_at))
}

pub fn freed(start: Address, size: Int, made_at: Int, freed_at: Int) -> Description {
  :freed(FreedBlock { start, size, made_at, freed_at })
}

pub fn listed(start: Address, size: Int, made_at: Int) -> LiveBlock {
  LiveBlock { start, size, made_at }
}

pub fn row(place: Int, blocks: Int, bytes: Int, pages: Int) -> ReportRow {
  ReportRow { place, blocks, bytes, pages }
}
