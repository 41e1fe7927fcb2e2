import ../tests/helpers { net }

test "both families start at the top bit" {
  expect of_net(net("128.0.0.0/1")) == Prefix { high: 1 << 63, low: 0, length: 1 }
  expect of_net(net("8000::/1")) == Prefix { high: 1 << 63, low: 0, length: 1 }
}

test "a block splits into its two halves, in address order" {
  expect of_net(net("10.0.0.0/8")).half(0).to_net(:v4) == net("10.0.0.0/9")
  expect of_net(net("10.0.0.0/8")).half(1).to_net(:v4) == net("10.128.0.0/9")
  expect of_net(net("2001:db8::/63")).half(1).to_net(:v6) == net("2001:db8:0:1::/64")
  expect of_net(net("2001:db8::/64")).half(1).to_net(:v6) == net("2001:db8:0:0:8000::/65")
}

test "following an address's bits passes through each network that it's in" (address: Addr) {
  family = family_of(address)
  whole = of_address(address)
  var prefix = everything
  for depth in 0..Int(family.address_bits) {
    expect prefix.to_net(family) == Net.new(address, depth)
    prefix = prefix.half(whole.bit(depth))
  }

  expect prefix == whole
}
