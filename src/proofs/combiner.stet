part of finch

// Which records a combined line is made of, and what a reader finds in it.

// A line's records are of one variant, and come from different tables, in their order.
spec fn is_group(group: [HeldRecord]) -> Bool {
  group.size > 0
    and (group.size == 1 or is_spelled(group[0].record.site.alternative))
    and (every item in group { is_same_variant(item.record, group[0].record) })
    and every i in 0..group.size {
      every j in 0..i { group[j].table_index < group[i].table_index }
    }
}

spec fn is_same_variant(a: Record, b: Record) -> Bool {
  a.contig_rank == b.contig_rank and a.contig == b.contig and a.site == b.site
}

spec fn are_in_order(groups: [List<HeldRecord>]) -> Bool {
  (every group in groups { is_group(group) }) and every i in 1..groups.size {
    not comes_before(groups[i][0].record, groups[i - 1][0].record)
  }
}

spec fn is_sorted_by_table(held: [HeldRecord]) -> Bool {
  every i in 1..held.size {
    not comes_before(held[i].record, held[i - 1].record)
      and (not is_same_variant(held[i].record, held[i - 1].record)
        or held[i - 1].table_index <= held[i].table_index)
  }
}

// The lines from `first` on are the latest record's variant's. It's on the one at `at`, and its
// table has nothing yet on those after that.
spec fn is_dealt(groups: [List<HeldRecord>], first: Int, at: Int, latest: HeldRecord) -> Bool {
  0 <= first <= at < groups.size and groups[at].last() == latest and every i in first..groups.size {
    groups[i].last() is some(last)
      and is_same_variant(last.record, latest.record)
      and last.table_index <= latest.table_index
      and (i <= at or last.table_index < latest.table_index)
  }
}

spec fn times_held(by_table: [List<Record>], item: HeldRecord) -> Int {
  records = by_table.get(item.table_index) else return 0
  records.count_of(item.record)
}

spec fn times_in(groups: [List<HeldRecord>], item: HeldRecord) -> Int {
  groups.sum(group => group.count_of(item))
}

// Whether the line has its records' site, and gives each bird just what its own table's record
// does.
spec fn is_line_of(line: [u8], group: [HeldRecord], bird_counts: [Size]) -> Bool {
  columns = line.parts('\t')
  first = group.first() else return false
  columns.size == 9 + bird_counts.sum()
    and (every i in 0..8 {
      if group.size == 1 or i is 0 | 1 | 3 | 4 {
        first.record.line.parts('\t').get(i) == columns.get(i)
      }
    })
    and every table_index, count in bird_counts {
      every bird in 0..count {
        every key: [u8] {
          value_in(line, bird_counts[..table_index].sum() + bird, key)
            == given_value(group, table_index, bird, key)
        }
      }
    }
}

spec fn given_value(group: [HeldRecord], table_index: Int, bird: Int, key: [u8]) -> [u8] {
  at = group.find_where(item => item.table_index == table_index) else return "."
  value_in(group[at].record.line, bird, key)
}

spec fn has_its_birds(item: HeldRecord, bird_counts: [Size]) -> Bool {
  bird_counts.get(item.table_index) is some(count)
    and item.record.line.parts('\t').size == 9 + count
}

spec fn are_shares_of(shares: [Share], group: [HeldRecord], bird_counts: [Size]) -> Bool {
  shares.size == bird_counts.size and every table_index, share in shares {
    share.is_in_pieces()
      and share.bird_count() == bird_counts[table_index]
      and every bird in 0..share.bird_count() {
        every key: [u8] {
          share.value(bird, key) == given_value(group, table_index, bird, key)
        }
      }
  }
}

proof fn birds_are_counted(shares: [Share], bird_counts: [Size], count: Int) {
  require 0 <= count <= shares.size, shares.size == bird_counts.size
  require every i, share in shares { share.bird_count() == bird_counts[i] }
  claim birds_before(shares, count) == bird_counts[..count].sum()
  decreases count

  if count > 0 { birds_are_counted(shares, bird_counts, count - 1) }
}

proof fn line_reads_back(line: [u8], shares: [Share], group: [HeldRecord], bird_counts: [Size]) {
  require are_shares_of(shares, group, bird_counts)
  require line.parts('\t').size > 8, shows_shares(line.parts('\t')[8..], shares)
  claim line.parts('\t').size == 9 + bird_counts.sum()
  claim every table_index, count in bird_counts {
    every bird in 0..count {
      every key: [u8] {
        value_in(line, bird_counts[..table_index].sum() + bird, key)
          == given_value(group, table_index, bird, key)
      }
    }
  } by {
    birds_are_counted(shares, bird_counts, table_index)
  }
}
