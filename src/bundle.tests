test "a bundle lists what went in, and a copy isn't changed by later mail" (
  first: List<MailId>,
  later: List<MailId>,
) {
  var bundle = Bundle.of(first), copies = List<Bundle>()
  for id in later {
    copies.push(bundle)
    bundle.add(id)
  }

  expect bundle.list() == first + later
  for count, earlier in copies { expect earlier.list() == first + later[..count] }
}

test "a million additions can be listed and dropped" {
  var bundle = Bundle.of([])
  for id in 0..1_000_000 { bundle.add(id) }
  expect bundle.list() == List.filled_by(1_000_000, id => id)
}
