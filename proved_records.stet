// The laws of buffers of records. Each function makes the calls that a user would.

part of proved

pub fn records_come_back(conversion: Conversion, layout: RecordLayout, edit bytes: [u8]) {
  proved require layout.accepts(bytes.size)

  claim succeeds and bytes == old bytes

  conversion.apply_records(layout, edit bytes)
  spec there = bytes
  conversion.inverse().apply_records(layout, edit bytes)
  proof records_go_back(conversion, layout, old bytes, there, bytes)
}

pub fn a_chain_of_records_equals_its_steps(
  first: Conversion,
  second: Conversion,
  layout: RecordLayout,
  bytes: [u8],
) -> (List<u8>, List<u8>) {
  require first.to == second.from
  proved require layout.accepts(bytes.size)

  claim succeeds and result.0 == result.1

  var stepped = copy bytes, at_once = copy bytes
  first.apply_records(layout, edit stepped)
  spec halfway = stepped
  second.apply_records(layout, edit stepped)
  first.then(second).apply_records(layout, edit at_once)
  proof records_chain(first, second, layout, bytes, halfway, stepped)
  (stepped, at_once)
}
