import ./helpers { Role }

test "a pair is allowed or forbidden in both orders" (pairs: List<(Role, Role)>, a: Role, b: Role) {
  is_listed = pairs.has((a, b)) or pairs.has((b, a))
  expect Pairing.only(pairs).allows(a, b) == is_listed
  expect Pairing.except(pairs).allows(a, b) != is_listed
  expect Pairing<Role>.unrestricted().allows(a, b)
}

test "an empty list allows nothing or everything" {
  expect not Pairing<Role>.only([]).allows(:person, :person)
  expect not Pairing<Role>.only([]).is_unrestricted()
  expect Pairing<Role>.except([]).is_unrestricted()
}

test "kinds can be texts" {
  pairing = Pairing<Text>.only([("host", "router")])
  expect pairing.allows("router", "host") and not pairing.allows("host", "host")
}
