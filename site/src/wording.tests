fn groups_of(shapes: [Shape]) -> List<Group> { shapes.map(shape => Group { shape, members: [] }) }

expect describe_groups(groups_of([:ring])) == "1 closed ring"

expect describe_groups(groups_of([:alone, :chain, :ring, :chain]))
  == "2 open chains, 1 closed ring and 1 guest standing alone"
