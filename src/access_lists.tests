import codec

// This is what Linux keeps for u::rwx,u:1001:rwx,g::r-x,g:50:-wx,g:60:rwx,m::rwx,o::r-x.
const sample = "02000000 01000700ffffffff 02000700e9030000 04000500ffffffff 0800030032000000 "
  + "080007003c000000 10000700ffffffff 20000500ffffffff"

fn decode_hex(hex: Str, group: Int) -> AccessList? {
  decode(codec.from_hex(hex.replace(" ", "")) else panic("it's hex"), group)
}

test "the mask limits users and groups, and a group that's listed twice has both entries" {
  (mask, limit) = each(("7", 6), ("5", 4), ("0", 0))
  expect decode_hex(sample.replace("10000700", "10000{mask}00"), 50) == AccessList {
    users: Map.of_pairs([(1001, Rights.of(limit))]),
    groups: Map.of_pairs([(50, Rights.of(limit)), (60, Rights.of(limit))]),
    others: Rights.of(4),
  }
}

test "a list that's cut short or of another version isn't read" {
  expect decode_hex(each("", sample[..sample.size - 2], "03{sample[2..]}"), 50) is none
}

test "a list reads back the same" (
  users: List<(u16, Rights)>,
  groups: List<(u16, Rights)>,
  others: Rights,
  group: u16,
) {
  var list = AccessList {
    users: Map.of(users, ((id, rights)) => (Int(id), rights)),
    groups: Map.of(groups, ((id, rights)) => (Int(id), rights)),
    others,
  }

  _ = list.add_group(group)
  expect decode(list.encode(group), group) == list
}
