const contig = "GGGCACACAGGG"

fn site(position: Int, reference: Str, alternative: Str) -> Site {
  Site { position, reference: reference.bytes, alternative: alternative.bytes }
}

test "a site that agrees with the reference is rewritten" {
  expect standard_site(contig, site(6, "CAC", "C")) == site(3, "GCA", "G")
  expect standard_site(contig, site(12, "G", "T")) == site(12, "G", "T")
}

test "an alternative that isn't spelled out stays where it is" {
  unchanged = site(6, "CAC", each("*", "<DEL>", ".", "CAC[Z:5["))
  expect standard_site(contig, unchanged) == unchanged
}

test "a site that disagrees is refused, even if swapping REF and ALT would mend it" {
  expect standard_site(contig, site(4, "T", each("C", "<DEL>"))) fails :reference_mismatch(
    in_row: "T",
    in_reference: "C",
  )
}

test "letters that trimming would remove are checked too" {
  expect standard_site(contig, site(4, "CT", "GT")) fails :reference_mismatch(
    in_row: "CT",
    in_reference: "CA",
  )
}

test "a site has to be inside its contig" {
  position = each(Int.min_value(), 0, 12, 13, Int.max_value())
  expect standard_site(contig, site(position, "GG", "G")) fails :outside_contig(contig_size: 12)
}

expect standard_site(contig, site(4, "CA", "CA")) fails :same_as_reference
