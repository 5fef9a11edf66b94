fn hubs_for(texts: [Str]) -> List<Text> {
  routes = texts.map(text => Path { nodes: text.words().map(node => copy node), edges: [0] })
  choose_hubs(routes).keys()
}

test "a node is a hub if that saves searches" {
  expect hubs_for(["A H", "B H", "C H"]) == ["H"]
  expect hubs_for(["H A", "H B", "H C"]).is_empty()
  expect hubs_for(["A H", "B H", "C H", "H A", "H B", "H C"]) == ["H"]
  expect hubs_for(["A B", "B A", "C D"]).is_empty() and hubs_for([]).is_empty()
}
