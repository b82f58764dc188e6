expect parse("INIT a=1  10.0.0.7:11211=1000000")
  == :operator(:init(Map.of_pairs([("a", 1), ("10.0.0.7:11211", 1_000_000)])))

expect parse("PLAN MAX 5") == :operator(:plan("MAX", :weight(5)))
expect parse("PLAN a MAX 1000000") == :operator(:plan("a", :max_moved(1_000_000)))

test "a malformed request is told what's wrong" {
  for (line, reason) in [
    ("", "unknown_command"),
    ("nodes", "unknown_command"),
    ("OWNER", "bad_arguments"),
    ("OWNER a b", "bad_arguments"),
    ("ROUTE", "bad_arguments"),
    ("ROUTE a b", "bad_arguments"),
    ("AUTH", "bad_arguments"),
    ("NODES a", "bad_arguments"),
    ("DRAIN a", "bad_arguments"),
    ("DRAIN a -1", "bad_weight"),
    ("DRAIN a/b 1", "bad_name"),
    ("STEPS -1", "bad_arguments"),
    ("STEPS 1 2", "bad_arguments"),
    ("PLAN a", "bad_arguments"),
    ("PLAN a -1", "bad_weight"),
    ("PLAN a/b 1", "bad_name"),
    ("PLAN a MAX", "bad_weight"),
    ("PLAN a MAX -1", "bad_arguments"),
    ("PLAN a MAX 1000001", "bad_arguments"),
    ("PLAN a MAX 1 2", "bad_arguments"),
    ("PLAN a max 1", "bad_arguments"),
    ("PLAN a/b MAX 1", "bad_name"),
    ("PLANNED 1", "bad_arguments"),
    ("COMMIT", "bad_arguments"),
    ("COMMIT x", "bad_arguments"),
    ("COMMIT 99999999999999999999", "bad_arguments"),
    ("COMMITTED", "bad_arguments"),
    ("COMMITTED -1", "bad_arguments"),
    ("CANCEL", "bad_arguments"),
    ("CANCEL -1", "bad_arguments"),
    ("CANCEL 1 2", "bad_arguments"),
    ("RENAME", "bad_arguments"),
    ("RENAME a/b", "bad_arguments"),
    ("RENAME a/b c", "bad_name"),
    ("RENAME a/b a/b", "bad_name"),
    ("RENAME a b=1", "bad_name"),
    ("INIT a", "bad_weight"),
    ("INIT a=", "bad_weight"),
    ("INIT a=-1", "bad_weight"),
    ("INIT a=1.5", "bad_weight"),
    ("INIT a=1000001", "bad_weight"),
    ("INIT a=99999999999999999999", "bad_weight"),
    ("INIT =1", "bad_name"),
    ("INIT é=1", "bad_name"),
    ("INIT a=1 a=2", "duplicate_node"),
  ] {
    expect parse(line) fails refusal and refusal.name == reason
  }
}

test "a name has up to 64 bytes" {
  expect parse("INIT {"n".repeat(64)}=1") is :operator(:init(_))
  expect parse("INIT {"n".repeat(65)}=1") fails :bad_name
  expect parse("RENAME a {"n".repeat(64)}") is :operator(:rename(_, _))
  expect parse("RENAME {"n".repeat(65)} a") fails :bad_name
}

test "a key has up to 1,024 bytes, which needn't be text" {
  key = List.filled(1_024, u8(0xff))
  expect parse(concat(["OWNER ", key])) == :owner(key)
  expect parse(concat(["ROUTE ", key])) == :route(key)
  expect parse(concat([each("OWNER", "ROUTE"), " x", key])) fails :bad_key
  expect parse(concat([each("TRACK", "UNTRACK"), " a x", key])) fails :bad_key
}
